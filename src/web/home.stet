// The comparison page.
import error
import markup
import server/http { Anyone, IfSignedIn, Request, Response, SignedIn }
import server/verbs { Verbs }
import ../access
import ../state { database }
import ../sweeps
import ./grid { Grid }
import ./layout
import ./results
import ./sign_in
import ./view { Kind, View }

const style: Literal = embed "style.css"
const script: Literal = embed "live.js"

const slow_form = http.Options { cpu: sweeps.cpu_per_change }

// This leaves room to list each value of the largest sweep.
const large_form = http.Options { ..slow_form, max_body: 50 * sweeps.max_runs_per_sweep }

pub fn add_routes(edit router: http.Router<Text>) {
  router.read("GET /style.css", (_: Anyone) => http.asset("text/css; charset=utf-8", style))
  router.read("GET /live.js", (_: Anyone) => http.asset("text/javascript; charset=utf-8", script))
  router.read("GET /", show)
  router.with(large_form, group => group.write("POST /forms/sweeps", submit))
  router.with(slow_form, group => group.write("POST /forms/sweeps/:id/delete", delete))
  sign_in.add_routes(edit router)
}

// Whether a person sees the reply to a request for this path.
pub fn is_page(path: Str) -> Bool { path == "/" or path.starts_with("/forms/") }

pub fn error_page(failure: error.Error) -> Response {
  if failure.status == 401 {
    sign_in.form(401, "You're signed out, so that wasn't done.")
  } else {
    layout.error_page(failure)
  }
}

data Position is http.Query { offset: Size = 0 }

fn show(visitor: IfSignedIn<Text>, request: Request, view: View, position: Position) -> Response {
  caller = visitor.caller else return sign_in.form()
  _ = view.ceiling_rate() catch e { return refusal(e, view.controls()) }
  content = database.read(request, state => {
    results.render(state, access.viewer_on_public_route(caller), view, position.offset)
  })

  layout.respond(200, none, sign_in.sign_out_button(), """
    {grid.example.form(view)}
    {view.controls()}
    <a id="address" href="{view.address(position.offset)}" hidden></a>
    <section id="results">{content}</section>
    <script type="module" src="/live.js"></script>
    """)
}

// What a form's address says of the page that sent it. Reading a whole `View` here would refuse a
// form over an order or a sweep that it never uses.
data FormQuery is http.Query { view: Kind = :runs, ceiling: Text = "" }

fn FormQuery.page(self) -> View { View { kind: @view, ceiling: @ceiling } }

fn submit(caller: SignedIn<Text>, request: Request, query: FormQuery, typed: Grid) -> Response {
  {
    configs = typed.configs()
    database.write(request, caller, (state, tx) => {
      _ = sweeps.submit(edit state, edit tx, configs)
      http.redirect(query.page().after_form())
    })
  } catch e {
    refusal(e, typed.form(query.page()))
  }
}

// A form that's refused comes back as it was typed.
fn refusal(failure: error.Error, form: Html) -> Response {
  layout.respond(failure.status, failure.public_message(), sign_in.sign_out_button(), form)
    .with_failure(failure)
}

fn delete(caller: SignedIn<Text>, request: Request, id: Str, query: FormQuery) -> Response {
  database.write(request, caller, (state, tx) => {
    // The button may outlast its sweep, which another tab can delete.
    if sweeps.exists(state, tx.user_id, id) { sweeps.delete(edit state, edit tx, id) }
    http.redirect(query.page().after_form())
  })
}
