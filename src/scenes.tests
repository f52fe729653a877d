// What the tests that run the whole server have in common.
import json
import server/scenarios { Reply, TestClient, anonymous, as_user, becomes_true }
import ./configs { small_config }
import ./configuration { Config }

pub fn sign_up(name: Str) -> TestClient {
  as_user(name).with_login(anonymous().post("/join", "name={name}&password={name}+password", :form))
}

pub fn log_in(name: Str) -> TestClient {
  as_user(name)
    .with_login(anonymous().post("/login", "name={name}&password={name}+password", :form))
}

pub fn submit(client: TestClient, configs: [Config]) -> Reply {
  client.post("/sweeps", "\{\"configurations\":{json.encode(configs)}}")
}

// Submits a sweep, and returns its id.
pub fn start_sweep(client: TestClient, configs: [Config]) -> Text {
  submit(client, configs).text_at("id")
}

// These take hours on the slow server, where each keeps one of its designer's eight places.
pub fn start_long_runs(client: TestClient, runs: Int) -> Text {
  start_sweep(client, List.filled(runs, small_config(1, frames: 1_000_000)))
}

pub fn finished_runs(client: TestClient, id: Str) -> Int {
  client.get("/sweeps/{id}").int_at("finished")
}

// Submits a sweep, waits until it has finished, and returns its id.
pub fn run_sweep(client: TestClient, configs: [Config]) -> Text {
  id = start_sweep(client, configs)
  expect becomes_true(10s, () => finished_runs(client, id) == configs.size)
  id
}
