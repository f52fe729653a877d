// Signing up, in and out from a browser.
import error
import markup
import server/account
import server/http { Anyone, NoLimit, Request, Response, SignedIn }
import server/members
import server/verbs { Verbs }
import ../state { database }
import ./layout

pub fn add_routes(edit router: http.Router<Text>) {
  router.write("POST /forms/logout", log_out)
  router.with(members.slow, group => {
    group.write("POST /forms/join", join)
    group.write("POST /forms/login", log_in)
  })
}

pub fn form(status: u16 = 200, problem: Str? = none, name: Str = "") -> Response {
  layout.respond(
    status,
    problem,
    "",
    """
      <p>Simulate slotted beacon broadcast, and compare frame lengths and backoff windows.</p>
      <form class="fields" method="post" action="/forms/login">
        <label>Name <input name="name" value="{name}" autocomplete="username" required></label>
        <label>Password
          <input name="password" type="password" autocomplete="current-password" required></label>
        <button>Sign in</button>
        <button formaction="/forms/join">Create an account</button>
      </form>
      """,
  )
}

pub fn sign_out_button() -> Html {
  "<form method='post' action='/forms/logout'><button>Sign out</button></form>"
}

data Credentials is http.Form { name: Text, password: account.Password }

// server/members limits how often this and `log_in` may be called.
fn join(_: Anyone<NoLimit>, request: Request, typed: Credentials) -> Response {
  login = members.Login(typed.name, typed.password)
  members.sign_up_and_log_in(request, login, database, (_, _) => http.redirect("/")) catch e {
    refusal(e, typed.name)
  }
}

fn log_in(_: Anyone<NoLimit>, request: Request, typed: Credentials) -> Response {
  login = members.Login(typed.name, typed.password)
  members.log_in(request, login, database, (_, _) => http.redirect("/")) catch e {
    refusal(e, typed.name)
  }
}

fn log_out(caller: SignedIn<Text>, request: Request) -> Response {
  members.log_out(request, caller, database, http.redirect("/"))
}

fn refusal(failure: error.Error, name: Str) -> Response {
  // The library gives these only a code. A new password that's refused has the same code as a wrong
  // one, but comes with its reason.
  problem: Text = match failure.client_code() {
    "taken" => "That name is taken."
    "bad_name" => "A name can have up to 64 bytes of visible text, with no slash or outer spaces."
    "bad_password" if failure.status == 401 => "The name or the password is wrong."
    else => failure.public_message()
  }

  form(failure.status, problem, name).with_failure(failure)
}
