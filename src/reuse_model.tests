// Compares reuse with a plain model, and tries it among races and faults.
import json { Json }
import tasks
import server/scenarios { TestClient, becomes_true, kill, start, stored_rows, wait }
import ./channel { Counts }
import ./configs { simulated, small_config }
import ./configuration { Config }
import ./main
import ./scenes { finished_runs, run_sweep, sign_up, start_long_runs, start_sweep, submit }
import ./slow_server

with scenarios

// A sweep's seeds go round a circle of 24, so runs often repeat, in and out of order.
type Seed = Int where 0 <= it < 24
data Circle { first: Seed, stride: Seed, more: Seed }

fn Circle.seeds(self) -> List<Int> {
  List.filled_by(@more + 1, at => (@first + at * @stride) % 24)
}

type Who = ann | bo
type Step = add(Who, Circle) | delete(Size) | finish | restart
type Steps = List<Step> where it.size <= 12

// A sweep, as the model has it. Until it's done, only the runs that were reused have finished.
data Kept { who: Who, id: Text, seeds: List<Int>, is_reused: List<Bool>, is_done: Bool = false }

fn Kept.has_finished(self, at: Int) -> Bool { @is_done or @is_reused[at] }

fn is_saved(kept: [Kept], who: Who, seed: Int) -> Bool {
  for sweep in kept {
    for at, other in sweep.seeds {
      if sweep.who == who and other == seed and sweep.has_finished(at) { return true }
    }
  }

  false
}

fn config_for(seed: Int) -> Config { small_config(seed, frames: 3) }

fn configs_for(seeds: [Int]) -> List<Config> { seeds.map(seed => config_for(seed)) }

data Listed is Json { seed: Int, successes: Size?, collisions: Size?, idle: Size? }
data Listing is Json { runs: List<Listed> }

fn expect_as_modeled(client: TestClient, sweep: Kept) {
  expected = List.filled_by(sweep.seeds.size, at => {
    seed = sweep.seeds[at]
    counts: Counts? = if sweep.has_finished(at) { simulated(config_for(seed)) } else { none }
    Listed {
      seed,
      successes: counts?.successes,
      collisions: counts?.collisions,
      idle: counts?.idle,
    }
  })

  expect json.decode<Listing>(client.get("/runs?sweep={sweep.id}").body).runs == expected
  reply = client.get("/sweeps/{sweep.id}")
  expect reply.int_at("finished") == expected.count(run => run.idle is not none)
  expect reply.int_at("reused") == sweep.is_reused.count(is_reused => is_reused)
}

test "which runs are reused, their counts and the jobs for the rest agree with a model" (
  steps: Steps,
) {
  set_time_limit(5m)
  scenarios.run(slow_server.main, () => {
    // Eight long runs take all of a designer's places, so that their later runs wait.
    clients = Who.all.map(who => sign_up(who.name))
    var kept = List<Kept>(), blockers = clients.map(client => start_long_runs(client, 8))
    for step in steps + [:finish] {
      match step {
        :add(who, circle) => {
          seeds = circle.seeds()
          is_reused = seeds.map(seed => is_saved(kept, who, seed))
          jobs = stored_rows("kit_jobs").size
          id = start_sweep(clients[Int(who)], configs_for(seeds))
          expect stored_rows("kit_jobs").size - jobs == min(is_reused.count(it => not it), 8)
          kept.push(Kept { who, id, seeds, is_reused })
        }
        :delete(choice) => if not kept.is_empty() {
          sweep = kept.remove(choice % kept.size)
          expect clients[Int(sweep.who)].delete("/sweeps/{sweep.id}").status() == 204
        }
        :finish => {
          for at, client in clients { _ = client.delete("/sweeps/{blockers[at]}") }
          expect becomes_true(1m, () => stored_rows("kit_jobs").is_empty())
          for edit sweep in kept { sweep.is_done = true }
          blockers = clients.map(client => start_long_runs(client, 8))
        }
        :restart => {
          kill()
          start([])
        }
      }

      for sweep in kept { expect_as_modeled(clients[Int(sweep.who)], sweep) }
    }
  })
}

// Once a sweep has finished, it has the counts of these seeds, and this returns its `reused`.
fn reused_in_the_end(client: TestClient, id: Str, seeds: [Int]) -> Int {
  expect becomes_true(5m, () => finished_runs(client, id) == seeds.size)
  expect json.decode<Listing>(client.get("/runs?sweep={id}").body).runs == seeds.map(seed => {
    Counts { successes, collisions, idle } = simulated(config_for(seed))
    Listed { seed, successes, collisions, idle }
  })

  client.get("/sweeps/{id}").int_at("reused")
}

test "sweeps that race with each other, and with deleting what they repeat, get the right counts" {
  scenarios.run(main.main, () => {
    ann = sign_up("ann")
    source = run_sweep(ann, configs_for([1, 2]))
    (first, _, second) = simulate(
      only: [],
      () => tasks.all(
        () => submit(ann, configs_for([1, 3, 2])),
        () => ann.delete("/sweeps/{source}"),
        () => submit(ann, configs_for([4, 2, 1])),
      ),
    )

    expect reused_in_the_end(ann, first.text_at("id"), [1, 3, 2]) == first.int_at("reused")
    expect reused_in_the_end(ann, second.text_at("id"), [4, 2, 1]) == second.int_at("reused")
  })
}

test "whatever fails, a sweep that's partly reused finishes, and a retry reuses no more" {
  scenarios.run(main.main, () => {
    ann = sign_up("ann")
    _ = run_sweep(ann, configs_for([0]))

    // The ninth new run is queued later, from between two that were reused.
    seeds: List<Int> = [0, 1, 2, 3, 4, 5, 6, 7, 8, 0, 9, 0]
    keyed = ann.with_header("idempotency-key", "k")
    simulate(() => {
      _ = submit(keyed, configs_for(seeds))
      wait(1s)
    })

    expect reused_in_the_end(ann, start_sweep(keyed, configs_for(seeds)), seeds) == 3
    expect stored_rows("runs").size == 1 + seeds.size
  })
}
