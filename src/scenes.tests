// What the tests that run the whole server have in common.
import json
import server/scenarios { Reply, TestClient, anonymous, as_user, becomes_true }
import ./configuration { Config }

pub fn sign_up(name: Str) -> TestClient {
  as_user(name).with_login(anonymous().post("/join", "name={name}&password={name}+password", :form))
}

pub fn log_in(name: Str) -> TestClient {
  as_user(name)
    .with_login(anonymous().post("/login", "name={name}&password={name}+password", :form))
}

pub fn small_config(seed: Int) -> Config {
  Config { nodes: 5, slots_per_frame: 8, backoff_min: 0, backoff_max: 7, frames: 100, seed }
}

pub fn submit(client: TestClient, configs: [Config]) -> Reply {
  client.post("/sweeps", "\{\"configurations\":{json.encode(configs)}}")
}

// Submits a sweep of small runs, whose seeds count up, and returns its id.
pub fn start_sweep(client: TestClient, runs: Int, first_seed: Int = 1) -> Text {
  submit(client, List.filled_by(runs, i => small_config(first_seed + i))).text_at("id")
}

pub fn finished_runs(client: TestClient, id: Str) -> Int {
  client.get("/sweeps/{id}").int_at("finished")
}

// Submits a sweep, waits until it has finished, and returns its id.
pub fn run_sweep(client: TestClient, configs: [Config]) -> Text {
  id = submit(client, configs).text_at("id")
  expect becomes_true(10s, () => finished_runs(client, id) == configs.size)
  id
}

// Both nodes send in the same slot of each frame of four, unless it's too late to send at all.
pub fn fixed_config(backoff: Int, seed: Int) -> Config {
  Config {
    nodes: 2,
    slots_per_frame: 4,
    backoff_min: backoff,
    backoff_max: backoff,
    frames: 10,
    seed,
  }
}

// One design of 100 frames, with each of these seeds.
pub fn design(nodes: Int, slots: Int, window: (Int, Int), seeds: [Int]) -> List<Config> {
  seeds.map(seed => Config {
    nodes,
    slots_per_frame: slots,
    backoff_min: window.0,
    backoff_max: window.1,
    frames: 100,
    seed,
  })
}

// Four nodes, with two frame lengths, four windows and four seeds.
pub fn eight_designs() -> List<Config> {
  [4, 8].flat_map(slots => [0, 3, 4, 7].flat_map(high => design(4, slots, (0, high), [1, 2, 3, 4])))
}
