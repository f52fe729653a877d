// The routes that programs call.
import error
import json { Json }
import server/http { Accepted, Reply, Request, Response, SignedIn }
import server/verbs { Verbs }
import ./access
import ./state { database }
import ./sweeps

pub fn add_routes(edit router: http.Router<Text>) {
  // This leaves 400 bytes for each configuration of the largest sweep.
  router.with(http.Options { max_body: 4_000_000 }, group => group.write("POST /sweeps", submit))
  router.read("GET /sweeps/:id", show_sweep)
}

data NewSweep is Json { configurations: sweeps.Configs }
data SweepResponse is Json { id: Text, runs: Int }

fn submit(caller: SignedIn<Text>, request: Request, new: NewSweep) -> Response {
  database.write(request, caller, (state, tx) => {
    id = sweeps.submit(edit state, edit tx, new.configurations)
    Accepted(SweepResponse { id, runs: new.configurations.size }).respond()
  })
}

fn show_sweep(caller: SignedIn<Text>, request: Request, id: Str) -> SweepResponse {
  database.read(request, state => {
    runs = state.runs.count_under((access.viewer_for(caller).designer(), id))
    if runs == 0 { fail error.not_found() }
    SweepResponse { id, runs }
  })
}
