// Runs the simulations in the background. Their jobs are saved with the sweep, so a run that a
// restart cuts short begins again, and comes to the same counts.
import cores
import error
import tasks
import server/http
import server/jobs { Queue }
import ./channel { Counts }
import ./simulation { Simulation }
import ./state { database }
import ./sweeps { RunJob, RunJobs }

// Nothing about a run can fail for good, and one that was given up would stall its sweep.
const job_options = jobs.Options {
  give_up: :not_ever,
  try_timeout: forever,
  limits: tasks.Limits {},
}

pub fn run_in_background(edit router: http.Router<Text>) {
  database.background(edit router, operator => {
    RunJobs {}.run(
      database,
      :exact,
      job => simulate_run(job.value),
      (state, tx, job, counts) => {
        tx.act_for(operator, job.designer)
        sweeps.record(edit state, edit tx, job, counts)
      },
      job_options,
    )
  })
}

fn simulate_run(job: RunJob) -> Counts {
  counts = cores.compute(() => {
    var progress = Simulation(job.config)
    progress.advance(job.config.frames)
    progress.counts()
  })

  counts else fail error.unavailable("the run was interrupted")
}
