// Signing up, in and out from a browser.
import server/scenarios { Reply, anonymous }
import ../main
import ../scenes { sign_up }

with scenarios

test "a browser signs up, out and in again" {
  scenarios.run(main.main, () => {
    var browser = anonymous().with_cookies()
    credentials = "name=ann&password=a+long+password"
    expect browser.get("/").contains("Create an account")
    expect browser.post("/forms/join", credentials).contains("You have no runs yet.")
    expect browser.post("/forms/logout", "").contains("Create an account")

    taken = browser.post("/forms/join", credentials)
    expect taken.status() == 409 and taken.contains("That name is taken.")
    wrong = browser.post("/forms/login", "name=<ann>&password=a+wrong+password")
    expect wrong.status() == 401 and wrong.contains("The name or the password is wrong.")
    expect wrong.body.contains(`value="&lt;ann&gt;"`)
    expect browser.post("/forms/login", credentials).contains("You have no runs yet.")
  })
}

test "pressing Run after the session has ended shows the sign-in form" {
  scenarios.run(main.main, () => {
    ann = sign_up("ann")
    _ = ann.post("/logout", "")
    reply = ann.post("/forms/sweeps", "nodes=5&slots=8&windows=0-7&frames=100&seeds=1", :form)
    expect reply.status() == 401 and reply.contains("Create an account")
  })
}

test "a sign-up that's refused says what to change" {
  scenarios.run(main.main, () => {
    for (typed, reason) in [
      ("name=ann&password=short", "at least 8 characters"),
      ("name=ann&password=password", "too common"),
      ("name=ann+&password=a+long+password", "A name can have"),
    ] {
      reply = anonymous().post("/forms/join", typed, :form)
      expect reply.status() == 400 and reply.contains(reason)
    }
  })
}

// The page has its own words for these three, and otherwise uses the API's.
fn reason_for(refusal: Reply) -> Text {
  if refusal.status() == 401 { return "The name or the password is wrong." }
  if refusal.status() == 409 { return "That name is taken." }
  if refusal.text_at("error") == "bad_name" { return "A name can have" }
  refusal.text_at("message")
}

test "the sign-in form refuses what the API does, and for the same reason" {
  route = each("join", "login")
  name = each("ann", "ANN", "newcomer", "", "bo+", "a%2Fb", "x".repeat(65))
  scenarios.run(main.main, () => {
    _ = sign_up("ann")
    for password in ["", "short", "password", "newcomer", "x".repeat(4097), "ann+password"] {
      typed = "name={name}&password={password}"
      page = anonymous().post("/forms/{route}", typed, :form)
      if page.status() == 303 {
        expect anonymous().post("/login", typed, :form).status() == 200
      } else {
        api = anonymous().post("/{route}", typed, :form)
        expect page.status() == api.status() and page.contains(reason_for(api))
      }
    }
  })
}
