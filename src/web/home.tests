import server/scenarios { anonymous, set_disk_fault }
import ../main
import ../scenes { fixed_config, run_sweep, sign_up, small_config, start_sweep }

with scenarios

test "a browser signs up, out and in again" {
  scenarios.run(main.main, () => {
    var browser = anonymous().with_cookies()
    credentials = "name=ann&password=a+long+password"
    expect browser.get("/").contains("Create an account")
    expect browser.post("/forms/join", credentials).contains("You have no runs yet.")
    expect browser.post("/forms/logout", "").contains("Create an account")

    taken = browser.post("/forms/join", credentials)
    expect taken.status() == 409 and taken.contains("taken")
    wrong = browser.post("/forms/login", "name=<ann>&password=a+wrong+password")
    expect wrong.status() == 401 and wrong.body.contains(`value="&lt;ann&gt;"`)
    expect browser.post("/forms/login", credentials).contains("You have no runs yet.")
  })
}

test "the page shows the chosen runs side by side" {
  scenarios.run(main.main, () => {
    ann = sign_up("ann")
    done = run_sweep(ann, [small_config(1), fixed_config(1000, seed: 2)])
    set_disk_fault(:slow(1s))
    waiting = start_sweep(ann, 1)

    all = ann.get("/")
    for text in ["<td>282<td>99<td>419", "25.98%", "Nothing sent", "Not finished yet", "2 of 2"] {
      expect all.contains(text)
    }

    chosen = ann.get("/?sweep={done}&order=collision_rate")
    expect chosen.contains("25.98%") and not chosen.contains("Not finished yet")
    expect chosen.contains("/runs.csv?order=collision_rate&sweep={done}")
    expect chosen.contains("/?order=collision_rate&sweep={done}&sweep={waiting}")

    missing = ann.get("/?sweep=nothing")
    expect missing.status() == 404 and missing.contains("Back to your runs")
  })
}

test "a long comparison comes in pages" {
  scenarios.run(main.main, () => {
    ann = sign_up("ann")
    _ = start_sweep(ann, 201)
    (first, last) = (ann.get("/"), ann.get("/?offset=200"))
    expect first.contains("Runs 1 to 200 of 201") and first.contains("offset=200'>Next")
    expect last.contains("Runs 201 to 201 of 201") and last.contains("Previous")
    expect not first.contains("Previous") and not last.contains("Next")
  })
}
