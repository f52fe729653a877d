// The routes that programs call.
import csv
import json { Json }
import server/http { Accepted, Reply, Request, Response, SignedIn }
import server/sheets
import server/updates
import server/verbs { Verbs }
import ./access
import ./designs { Ceiling, DesignLine }
import ./paging
import ./runs { RunLine, Selection }
import ./state { database, State, Sweep }
import ./sweeps

const slow = http.Options { cpu: sweeps.cpu_per_change }

// This leaves 400 bytes for each configuration of the largest sweep.
const large = http.Options { ..slow, max_body: 4_000_000 }

pub fn add_routes(edit router: http.Router<Text>) {
  router.with(large, group => group.write("POST /sweeps", submit))
  router.read("GET /sweeps", list_sweeps)
  router.read("GET /sweeps/:id", show_sweep)
  router.with(slow, group => group.write("DELETE /sweeps/:id", delete_sweep))
  router.read("GET /runs", list_runs)
  router.read("GET /runs.csv", download_runs)
  router.read("GET /designs", list_designs)
  router.read("GET /designs.csv", download_designs)
  router.stream("GET /updates", watch)
}

data NewSweep is Json { configurations: sweeps.Configs }
data SweepResponse is Json { id: Text, submitted_at: Moment, runs: Int, finished: Int, reused: Int }

fn describe(id: Str, sweep: Sweep) -> SweepResponse {
  Sweep { submitted_at, runs, finished, reused, .. } = sweep
  SweepResponse { id, submitted_at, runs, finished, reused }
}

fn submit(caller: SignedIn<Text>, request: Request, new: NewSweep) -> Response {
  database.write(request, caller, (state, tx) => {
    id = sweeps.submit(edit state, edit tx, new.configurations)
    Accepted(describe(id, sweeps.find(state, access.writer_for(tx), id))).respond()
  })
}

fn show_sweep(caller: SignedIn<Text>, request: Request, id: Str) -> SweepResponse {
  database.read(request, state => describe(id, sweeps.find(state, access.viewer_for(caller), id)))
}

type PageSize = Int where 1 <= it <= 1000
data SweepsWanted is http.Query { from: Text = "", limit: PageSize = 100 }

data SweepsResponse { sweeps: List<SweepResponse>, next: Text? }
SweepsResponse is Json { writes_null = true }

// The newest comes first.
fn list_sweeps(caller: SignedIn<Text>, request: Request, wanted: SweepsWanted) -> SweepsResponse {
  database.read(request, state => {
    viewer = access.viewer_for(caller)
    rows = state.sweeps.all().under(viewer.designer()).reversed()
    page =
      rows.page(wanted.from, wanted.limit, ((_, id), stored) => describe(id, viewer.open(stored)))
    SweepsResponse { sweeps: page.items, next: page.next }
  })
}

fn delete_sweep(caller: SignedIn<Text>, request: Request, id: Str) -> Response {
  database.write(request, caller, (state, tx) => {
    sweeps.delete(edit state, edit tx, id)
    http.empty(204)
  })
}

data PageWanted is http.Query { offset: Size = 0, limit: PageSize = 100 }
data RunsResponse is Json { total: Int, runs: List<RunLine> }

fn list_runs(
  caller: SignedIn<Text>,
  request: Request,
  selection: Selection,
  wanted: PageWanted,
) -> RunsResponse {
  database.read(request, state => {
    lines = runs.list(state, access.viewer_for(caller), selection)
    RunsResponse { total: lines.size, runs: paging.page_of(lines, wanted.offset, wanted.limit) }
  })
}

fn download_runs(caller: SignedIn<Text>, request: Request, selection: Selection) -> Response {
  database.read(request, state => {
    csv_file("runs.csv", runs.list(state, access.viewer_for(caller), selection))
  })
}

// No cell holds text that a person wrote, so none needs guarding from a spreadsheet.
fn csv_file<T: csv.Csv>(name: Str, lines: [T]) -> Response {
  var sheet = csv.Writer.for_programs(',')
  sheet.write_header<T>()
  for line in lines {
    sheet.write_record(line) catch e { panic("a line always fits its header: {e}") }
  }

  sheets.download(name, sheet)
}

data DesignsWanted { sweep: List<Text> = [], max_busy_collision_rate: Ceiling? }
DesignsWanted is http.Query { null_is_none = false }  // An empty ceiling is refused.

data DesignsResponse is Json { total: Int, designs: List<DesignLine> }

fn list_designs(
  caller: SignedIn<Text>,
  request: Request,
  wanted: DesignsWanted,
  page: PageWanted,
) -> DesignsResponse {
  database.read(request, state => {
    viewer = access.viewer_for(caller)
    lines = designs.list(state, viewer, wanted.sweep, wanted.max_busy_collision_rate)
    DesignsResponse { total: lines.size, designs: paging.page_of(lines, page.offset, page.limit) }
  })
}

fn download_designs(caller: SignedIn<Text>, request: Request, wanted: DesignsWanted) -> Response {
  database.read(request, state => {
    viewer = access.viewer_for(caller)
    lines = designs.list(state, viewer, wanted.sweep, wanted.max_busy_collision_rate)
    csv_file("designs.csv", lines)
  })
}

// Sends an event at once, and whenever one of the caller's sweeps is added, advances or is deleted.
fn watch(caller: SignedIn<Text>, edit out: http.Stream, request: Request) {
  updates.notify_on_change(request, caller.id, edit out, () => database.state().revision(caller.id))
}
