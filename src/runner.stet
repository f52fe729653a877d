// Runs the simulations in the background, through two queues.
// - `RunJobs` is saved with the sweeps, so a run that a restart cuts short begins again, and comes
//   to the same counts. It has a few of each designer's runs in progress at a time.
// - `Slices` shares the workers among those runs, a few milliseconds at a time, with designers
//   taking turns. So nobody waits for someone else's long run to end. pacing.stet makes the turns
//   equally long, and shares.stet gives each designer equally many.
import cores
import error
import runtime
import sha256
import tasks
import server/http
import server/jobs { Queue }
import server/work_queue
import ./pacing
import ./shares { Busy, BusyDesigners }
import ./simulation { Outcome, Simulation }
import ./state { database }
import ./sweeps { RunJob, RunJobs }

// A simulation, and how many frames its next slice has.
pub data Paced { progress: Simulation, frames: Size }

// A worker is given a simulation, and returns it one slice further on.
pub locked port Slices = work_queue.Queue<Paced, Paced>

const runs_per_designer = 8
const busy_designers = 64

// The job queue keeps a quarter of its places for designers who have nothing in progress, so the
// busy ones' runs have to fit in the rest.
const max_runs_in_progress = (busy_designers * runs_per_designer * 4).ceil_div(3)

// A run in progress has one slice waiting at most. But the work queue keeps its last eighth for
// designers who have few waiting, so this is doubled to stay well clear of that and refuse nobody.
pub const slice_capacity = 2 * max_runs_in_progress

// Nothing about a run can fail for good, and one that was given up would stall its sweep.
const job_options = jobs.Options {
  give_up: :not_ever,
  try_timeout: forever,
  limits: tasks.Limits {},
  max_concurrent: max_runs_in_progress,
  max_concurrent_per_owner: runs_per_designer,
}

pub fn run_in_background(
  edit router: http.Router<Text>,
  work: concurrent fn(Simulation, Size) -> Simulation fails error.Error,
) {
  from work

  router.background(() => tasks.each_index(cores.count(), _ => {
    work_queue.worker(Slices, run => take_turn(run, work))
  }))

  database.background(edit router, operator => {
    with Busy = BusyDesigners() {
      RunJobs {}.run(
        database,
        :exact,
        job => simulate_run(job.value),
        (state, tx, job, outcome) => {
          tx.act_for(operator, job.designer)
          if outcome is some(found) { sweeps.record(edit state, edit tx, job, found) }
        },
        job_options,
      )
    }
  })
}

// Returns none if the run's sweep is deleted first.
fn simulate_run(job: RunJob) -> Outcome? {
  runtime.set_tenant(tenant_number(job.designer))
  busy = Busy.add_run(job.designer)
  var run = Paced { progress: Simulation(job.config), frames: pacing.first_frames(job.config) }
  while not run.progress.is_finished() {
    if not sweeps.exists(database.state(), job.designer, job.sweep) { return none }
    run = busy.within_share(() => work_queue.call(Slices, run))
  }

  run.progress.outcome()
}

// The work queue tells designers apart by a number, which mustn't be 0, so this adds 1 to a hash.
// Dropping one of the hash's 64 bits makes it fit in an Int, and a second leaves room for that 1.
fn tenant_number(designer: Str) -> Int { Int(sha256.sha256(designer).load_le64(0) >> 2) + 1 }

// The worker times the slice, since the wait for a turn mustn't count.
fn take_turn(run: Paced, work: fn(Simulation, Size) -> Simulation fails error.Error) -> Paced {
  started = Clock.monotonic()
  progress = work(run.progress, run.frames)
  took = Clock.monotonic() - started
  frames = pacing.next_frames(progress.config, run.frames, took)
  Paced { progress, frames }
}

pub fn run_slice(progress: Simulation, frames: Size) -> Simulation {
  advanced = cores.compute(() => after_slice(progress, frames))
  advanced else fail error.unavailable("the run was interrupted")
}

fn after_slice(take progress: Simulation, frames: Size) -> Simulation {
  claim result.frames_done == min(progress.frames_done + frames, progress.config.frames)
  claim result.config == progress.config

  progress.advance(frames)
  progress
}
