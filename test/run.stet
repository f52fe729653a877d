// Tries the built server, for what a simulation can't show: real time, real files, the largest
// sweep and the most runs.
import exec
import json { Json }
import settings
import tasks
import unix
import web
import ../src/configuration { Config }

data Sweep is Json { id: Text, runs: Int, finished: Int, reused: Int }
data NewSweep is Json { configurations: List<Config> }
data Designer { api: web.Client, cookie: Text }

// Starts the server, and waits until it says that it's ready.
fn start() -> exec.Child {
  program = settings.program("PROGRAM") else panic("PROGRAM isn't set")
  options = exec.Start { output: :pipe, error: :inherit, overrides: exec.any_environment() }
  :started(server) = exec.start(program, options) else panic("the server didn't start")
  if Exec.stream(server, :output)?.next() is none { panic("the server didn't start") }
  server
}

fn sign_up(api: web.Client, name: Str) -> Designer {
  login = json.object().put("name", name).put("password", "a long password").finish()
  reply = api.post("/join", :json(login))
  cookie = reply.headers.get("set-cookie") else panic("signing up set no cookie")
  Designer { api, cookie: cookie.cut(';').0 }
}

fn Designer.call(self, method: Str, path: Url, body: web.Body = :empty) -> List<u8> {
  request = web.Request {
    method,
    body,
    headers: [("cookie", @cookie)],
    credential_headers: web.allow_credential_headers(),
  }

  @api.request(path, request).body
}

fn Designer.submit(self, configurations: List<Config>) -> Text {
  body = json.encode(NewSweep { configurations })
  json.decode<Sweep>(@call("POST", "/sweeps", :json(body))).id
}

fn Designer.sweep(self, id: Str) -> Sweep { json.decode<Sweep>(@call("GET", "/sweeps/{id}")) }

fn Designer.await_sweep(self, id: Str, limit: Duration) {
  deadline = Clock.monotonic() + limit
  runs = @sweep(id).runs
  while @sweep(id).finished < runs {
    if Clock.monotonic() > deadline { panic("a sweep didn't finish in {limit}") }
    _ = tasks.sleep(20ms)
  }
}

// The sweep's CSV file, without its id, so that two sweeps can be compared.
fn Designer.results(self, id: Str) -> Text {
  @call("GET", "/runs.csv?sweep={id}").utf8_lossy().replace(id, "")
}

// The window starts at 0. A script can't use the helpers in src/configs.tests.
fn config_of(nodes: Int, slots: Int, backoff_max: Int, frames: Int, seed: Int = 0) -> Config {
  Config { nodes, slots_per_frame: slots, backoff_min: 0, backoff_max, frames, seed }
}

fn five_nodes(frames: Int, seed: Int) -> Config { config_of(5, 5, 6, frames, seed) }

fn four_nodes(frames: Int, seed: Int) -> Config { config_of(4, 4, 3, frames, seed) }

// Fails unless the reply has this text, and the quickest of three takes less than a second. The
// other scripts share the machine, so one may be held up.
fn Designer.check_is_quick(self, path: Url, expected: Str) {
  for _ in 0..3 {
    asked = Clock.monotonic()
    if not @call("GET", path).contains(expected) { panic("{path} lacks {expected}") }
    if Clock.monotonic() - asked < 1s { return }
  }

  panic("{path} took over a second")
}

// Each of 100,000 numbers has a design of its own, in a jumbled order.
fn numbered(number: Int) -> Config {
  config_of(5, 5, number * 7919 % 100_000, frames: 10, seed: number % 10_000)
}

fn Designer.run_numbered(self, from: Int) {
  @await_sweep(@submit(List.filled_by(10_000, at => numbered(from + at))), 2m)
}

// Fails unless the sweep reuses this many runs, and the quickest of three is accepted in a second.
fn Designer.check_is_accepted_quickly(self, configurations: List<Config>, reused: Int) {
  for _ in 0..3 {
    asked = Clock.monotonic()
    id = @submit(configurations)
    took = Clock.monotonic() - asked
    if @sweep(id).reused != reused { panic("a sweep didn't reuse {reused} runs") }
    _ = @call("DELETE", "/sweeps/{id}")
    if took < 1s { return }
  }

  panic("a sweep that reuses {reused} runs took over a second to accept")
}

// Gives a designer 90,000 finished runs, and then the largest sweep, with more and more of those.
fn reuse_among_the_most_runs(designer: Designer) {
  for from in 0..90_000 by 10_000 { designer.run_numbered(from) }
  for reused in [0, 5000, 9999, 10_000] {
    numbers = List.filled_by(10_000, at => if at < reused { at * 9 } else { 90_000 + at })
    designer.check_is_accepted_quickly(numbers.map(number => numbered(number)), reused)
  }
}

// Takes that designer to as many runs as they may keep.
fn compare_the_most_designs(designer: Designer) {
  designer.run_numbered(90_000)
  designer.check_is_quick("/designs?limit=1000", `"total":100000`)
  designer.check_is_quick("/designs.csv", "\n5,5,0,99999,10,1,1,")
  designer.check_is_quick("/?view=designs&ceiling=100", "Designs 1 to 200 of 100000")
}

fn Designer.start_long_runs(self, runs: Int) -> Text {
  @submit(List.filled_by(runs, at => four_nodes(1_000_000_000, at + 1)))
}

// Ann has some long runs, and each colleague has eight. Her tiny run waits for none of them.
fn run_in_a_crowd(ann: Designer, crowd: [Designer]) {
  var long = List<(Designer, Text)>()
  for (colleagues, own, seed, counts) in [
    (crowd[..48], 1, 100, ",155,111,134,"),
    (crowd[48..], 6, 101, ",181,99,120,"),
  ] {
    for colleague in colleagues { long.push((colleague, colleague.start_long_runs(8))) }
    long.push((ann, ann.start_long_runs(own)))
    _ = tasks.sleep(1s)
    tiny = ann.submit([four_nodes(100, seed)])
    ann.await_sweep(tiny, 5s)
    if not ann.results(tiny).contains(counts) { panic("the tiny run lacks {counts}") }
  }

  for (designer, id) in long {
    if designer.sweep(id).finished > 0 { panic("Ann waited for a long run") }
    _ = designer.call("DELETE", "/sweeps/{id}")
  }
}

// A step of the first takes far less time than one of the others.
const shapes: List<Config> = [
  config_of(20, 1024, 1023, frames: 9_000_000),
  config_of(4, 4, 3, frames: 1_000_000_000),
  config_of(1, 1, 0, frames: 1_000_000_000),
  config_of(65_535, 1, 1, frames: 150_000),
]

// How long Ann's run takes while each colleague has eight long runs of this shape.
fn time_beside(shape: Config, ann: Designer, colleagues: [Designer]) -> Duration {
  runs = List.filled_by(8, seed => Config { ..shape, seed })
  long = colleagues.map(colleague => colleague.submit(runs))
  asked = Clock.monotonic()
  id = ann.submit([Config { ..shapes[0], frames: 1_000_000 }])
  ann.await_sweep(id, 1m)
  took = Clock.monotonic() - asked

  _ = ann.call("DELETE", "/sweeps/{id}")  // so that it isn't reused
  for at, colleague in colleagues { _ = colleague.call("DELETE", "/sweeps/{long[at]}") }
  took
}

// Fails if one shape makes Ann's run take over twice as long as another. The other scripts share
// the machine, so this may try three times.
fn share_time_with_any_shape(ann: Designer, colleagues: [Designer]) {
  for _ in 0..3 {
    times = shapes.map(shape => time_beside(shape, ann, colleagues))
    Log.line("Ann's run took {times}")
    if times.all(one => times.all(other => one <= other * 2)) { return }
  }

  panic("Ann's time depends on what her colleagues simulate")
}

// The largest sweep gives the same counts whether or not the server is killed during it.
fn survive_a_kill(edit server: exec.Child, ann: Designer, bo: Designer) {
  largest = List.filled_by(10_000, seed => five_nodes(5000, seed))
  interrupted = ann.submit(largest)
  while ann.sweep(interrupted).finished == 0 { _ = tasks.sleep(5ms) }
  _ = exec.stop(server, :kill, 0s)
  server = start()
  undisturbed = bo.submit(largest)
  ann.await_sweep(interrupted, 2m)
  bo.await_sweep(undisturbed, 2m)
  if ann.results(interrupted).lines().size != 10_001 { panic("the CSV file lacks rows") }
  if ann.results(interrupted) != bo.results(undisturbed) { panic("the counts differ") }
}

fn Designer.start_the_longest_runs(self) -> Text {
  @submit(List.filled_by(1000, seed => five_nodes(1_000_000_000, seed)))
}

// Each busy designer has one of the `long` sweeps, and they fill every worker. Bo's run ends before
// any of theirs.
fn run_beside_long_sweeps(bo: Designer, busy: [Designer], long: [Text]) {
  _ = tasks.sleep(500ms)
  bo.await_sweep(bo.submit([five_nodes(2_000_000, 1)]), 10s)
  for at, designer in busy {
    if designer.sweep(long[at]).finished > 0 { panic("Bo waited for a colleague's run") }
  }
}

// Deleting those sweeps stops their runs, which would otherwise hold up a designer's next one.
fn stop_runs_by_deleting(busy: [Designer], long: [Text]) {
  for at, designer in busy { _ = designer.call("DELETE", "/sweeps/{long[at]}") }
  busy[0].await_sweep(busy[0].submit([five_nodes(100, 1)]), 10s)
}

fn main() {
  url = settings.url("URL") else panic("URL isn't set")
  api = web.Client { site: web.site(url) }
  var server = start()
  (ann, bo) = (sign_up(api, "ann"), sign_up(api, "bo"))
  survive_a_kill(edit server, ann, bo)

  busy = [copy ann, sign_up(api, "cy"), sign_up(api, "di")]
  long = busy.map(designer => designer.start_the_longest_runs())
  run_beside_long_sweeps(bo, busy, long)
  stop_runs_by_deleting(busy, long)

  crowd = List.filled_by(63, number => sign_up(api, "colleague{number}"))
  share_time_with_any_shape(ann, crowd[..3])
  run_in_a_crowd(ann, crowd)

  eve = sign_up(api, "eve")
  reuse_among_the_most_runs(eve)
  compare_the_most_designs(eve)

  // On Windows, :term is a kill.
  stopped = exec.stop(server, :term, 10s)
  if stopped is not :exited(0) and Process.system() is not :windows {
    panic("the server didn't stop cleanly")
  }
}
