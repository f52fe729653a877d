import server/scenarios { anonymous, set_disk_fault, wait }
import ../main
import ../scenes { fixed_config, run_sweep, sign_up, small_config, start_sweep }

with scenarios

test "a browser signs up, out and in again" {
  scenarios.run(main.main, () => {
    var browser = anonymous().with_cookies()
    credentials = "name=ann&password=a+long+password"
    expect browser.get("/").contains("Create an account")
    expect browser.post("/forms/join", credentials).contains("You have no runs yet.")
    expect browser.post("/forms/logout", "").contains("Create an account")

    taken = browser.post("/forms/join", credentials)
    expect taken.status() == 409 and taken.contains("That name is taken.")
    wrong = browser.post("/forms/login", "name=<ann>&password=a+wrong+password")
    expect wrong.status() == 401 and wrong.contains("The name or the password is wrong.")
    expect wrong.body.contains(`value="&lt;ann&gt;"`)
    expect browser.post("/forms/login", credentials).contains("You have no runs yet.")
  })
}

test "the page shows the chosen runs side by side" {
  scenarios.run(main.main, () => {
    ann = sign_up("ann")
    done = run_sweep(ann, [small_config(1), fixed_config(1000, seed: 2)])
    set_disk_fault(:slow(1s))
    waiting = start_sweep(ann, 1)

    all = ann.get("/")
    for text in ["<td>282<td>99<td>419", "25.98%", "Nothing sent", "Not finished yet", "2 of 2"] {
      expect all.contains(text)
    }

    chosen = ann.get("/?sweep={done}&order=collision_rate")
    expect chosen.contains("25.98%") and not chosen.contains("Not finished yet")
    expect chosen.contains("/runs.csv?order=collision_rate&sweep={done}")
    expect chosen.contains("/?order=collision_rate&sweep={done}&sweep={waiting}")

    missing = ann.get("/?sweep=nothing")
    expect missing.status() == 404 and missing.contains("Back to your runs")
  })
}

test "a long comparison comes in pages" {
  scenarios.run(main.main, () => {
    ann = sign_up("ann")
    _ = start_sweep(ann, 201)
    (first, last) = (ann.get("/"), ann.get("/?offset=200"))
    expect first.contains("Runs 1 to 200 of 201") and first.contains("offset=200'>Next")
    expect last.contains("Runs 201 to 201 of 201") and last.contains("Previous")
    expect not first.contains("Previous") and not last.contains("Next")
  })
}

test "a sweep is submitted and deleted from the page, but not from another site's" {
  scenarios.run(main.main, () => {
    var browser = anonymous().with_cookies()
    _ = browser.post("/forms/join", "name=ann&password=a+long+password")
    form = "nodes=5&slots=8&windows=0-7&frames=100&seeds=1..3"
    expect browser.post_cross_site("/forms/sweeps", form).status() == 403
    expect browser.post("/forms/sweeps", form).contains("Runs 1 to 3 of 3")
    wait(1s)
    expect browser.get("/").contains("<td>282<td>99<td>419")

    id = browser.get("/sweeps").text_at("sweeps.0.id")
    expect browser.post_cross_site("/forms/sweeps/{id}/delete", "").status() == 403
    expect browser.post("/forms/sweeps/{id}/delete", "").contains("You have no runs yet.")
  })
}

test "a form that's refused says why, and keeps what was typed" {
  scenarios.run(main.main, () => {
    ann = sign_up("ann")
    for (frames, reason) in [("1,500", "Frames must be"), ("1000000000", "can't be above")] {
      reply =
        ann.post("/forms/sweeps", "nodes=5&slots=8&windows=0-7&frames={frames}&seeds=1", :form)
      expect reply.status() == 400
        and reply.contains(reason)
        and reply.contains("value=\"{frames}\"")
    }

    expect ann.get("/runs").int_at("total") == 0
  })
}
