// A service that simulates slotted beacon broadcast for the designers of a sensor network.
// NOTES.md has the rules that must always hold, and README.md says how each one is checked.

import cores
import error
import settings
import system
import server/auth
import server/config
import server/http
import server/members
import server/private_rows
import server/saved_state
import server/work_queue
import ./access
import ./accounts
import ./api
import ./runner
import ./simulation { Simulation }
import ./state { database }
import ./sweeps
import ./web/home

// With the claims in access.stet, this shows that a saved row is only opened for its owner.
claim never uses private_rows.read_as except [
  access.viewer_for,
  access.viewer_on_public_route,
  access.writer_for,
]

// The one index is private to state.stet, which searches it only among a viewer's own runs.
claim never uses private_rows.Private.read_for_index except [state.RunIndexes.add_keys]

fn add_routes(edit router: http.Router<Text>) {
  accounts.add_routes(edit router)
  api.add_routes(edit router)
  home.add_routes(edit router)
  router.health("/healthz", () => true)
}

fn sign_in(request: http.SignInRequest) -> auth.SignIn<Text> {
  members.identify_caller(request, database.members())
}

// This is for the whole server, since a group's own format doesn't get a 401, a 413 or a 5xx.
fn refuse(request: http.Request, failure: error.Error) -> http.Response {
  if home.is_page(request.path) {
    home.error_page(failure)
  } else {
    http.coded_errors(request, failure)
  }
}

fn main() { serve(runner.run_slice, sweeps.default_max_jobs) }

// HOSTS lists the names that the server answers to, and DATA is the folder for its data.
// `run_slice` is what a worker does, which a test replaces with one that takes simulated time.
// `max_jobs` is how many jobs a designer may have, which a test lowers.
pub fn serve(
  run_slice: concurrent fn(Simulation, Size) -> Simulation fails error.Error,
  max_jobs: Int,
) {
  system.private_file_modes()  // so that this machine's other users can't read what it saves
  host = settings.host("HOST") else "127.0.0.1"
  port = settings.port("PORT") else 8080
  max_steps = settings.int("MAX_RUN_STEPS", min: 2) else sweeps.default_max_steps

  http_config = http.Config {
    max_body: 65_536,
    logged_params: ["id"],  // The log shows each write's :id, so it mustn't be a secret.
  }

  // Check the settings first, since opening the data may upgrade it, and that can't be undone.
  http_config.validate(host)

  // A browser's links and event streams can't send a bearer token, so sessions use a cookie.
  store_options = saved_state.Options { members: members.Options { token_transport: :cookie } }
  with saved_state.Store = database.open(store_options),
      settings.Given = settings.give(sweeps.Limits { max_steps, max_jobs }),
      runner.Slices = work_queue.new(runner.slice_capacity) {
    cores.each(config.core_count(port), _ => {
      http.serve(host, port, http_config, sign_in, refuse, router => {
        add_routes(edit router)
        runner.run_in_background(edit router, run_slice)
      }, store: database.upkeep())
    })
  }
}
