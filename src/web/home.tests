// The page's forms that run and delete a sweep, and how any form is refused.
import server/scenarios { Reply, anonymous, set_disk_fault, wait }
import ../configs { design, eight_designs, extreme_seeds, small_config }
import ../main
import ../scenes { run_sweep, sign_up }
import ../slow_server
import ./reading { action_in, column_in, link_in, with_ceiling }

with scenarios

test "a sweep is submitted and deleted from the page, but not from another site's" {
  scenarios.run(main.main, () => {
    var browser = anonymous().with_cookies()
    _ = browser.post("/forms/join", "name=ann&password=a+long+password")
    form = "nodes=5&slots=8&windows=0-7&frames=100&seeds=1..3"
    expect browser.post_cross_site("/forms/sweeps", form).status() == 403
    expect browser.post("/forms/sweeps", form).contains("Runs 1 to 3 of 3")
    wait(1s)
    expect browser.get("/").contains("<td>282<td>99<td>419")

    id = browser.get("/sweeps").text_at("sweeps.0.id")
    expect browser.post_cross_site("/forms/sweeps/{id}/delete", "").status() == 403
    expect browser.post("/forms/sweeps/{id}/delete", "").contains("You have no runs yet.")
  })
}

test "a form that's refused says why, and keeps what was typed" {
  scenarios.run(main.main, () => {
    ann = sign_up("ann")
    for (frames, reason) in [("1,500", "Frames must be"), ("1000000000", "can't be above")] {
      reply =
        ann.post("/forms/sweeps", "nodes=5&slots=8&windows=0-7&frames={frames}&seeds=1", :form)
      expect reply.status() == 400
        and reply.contains(reason)
        and reply.contains("value=\"{frames}\"")
    }

    expect ann.get("/runs").int_at("total") == 0
  })
}

test "the form takes a pasted list of 10,000 seeds" {
  scenarios.run(slow_server.main, () => {
    ann = sign_up("ann")
    seeds = List.filled_by(10_000, at => "{1_000_000_000 + at}").join("+")
    form = "nodes=5&slots=8&windows=0-7&frames=100&seeds={seeds}"
    expect ann.post("/forms/sweeps", form, :form).status() == 303
    expect ann.get("/runs?offset=9999").int_at("runs.0.seed") == 1_000_009_999
  })
}

test "any field can list the largest sweep in its longest values, and one more is too many" {
  (field, longest) = each(
    ("nodes", "65535"),
    ("slots", "65535"),
    ("windows", "1000000000-1000000000"),
    ("frames", "1000000000"),
    ("seeds", "-9223372036854775808"),
  )

  set_time_limit(2m)
  scenarios.run(slow_server.main, () => {
    ann = sign_up("ann")
    for (runs, status) in [(10_001, 400), (10_000, 303)] {
      values = "{longest}, ".percent_encode().repeat(runs)
      form = "nodes=1&slots=1&windows=1&frames=1&seeds=1".replace("{field}=1", "{field}={values}")
      expect ann.post("/forms/sweeps", form, :form).status() == status
    }

    expect ann.get("/sweeps").int_at("sweeps.0.runs") == 10_000
  })
}

test "whatever refuses a request, a browser gets a page to go on from, and a program gets JSON" {
  path = each(
    "/forms/sweeps",
    "/forms/sweeps/ID/delete",
    "/forms/logout",
    "/forms/join",
    "/forms/login",
    "/sweeps",
    "/logout",
  )

  scenarios.run(main.main, () => {
    ann = sign_up("ann")
    target = path.replace("ID", run_sweep(ann, [small_config(1)]))
    name = if path == "/forms/join" { "bo" } else { "ann" }
    form = "nodes=5&slots=8&windows=0-7&frames=100&seeds=1&name={name}&password=ann+password"
    var refusals = List<Reply>()
    refusals.push(anonymous().post(target, "", :form))
    refusals.push(ann.put(target, form, :form))
    refusals.push(ann.with_header("origin", "https://example.com").post(target, form, :form))
    refusals.push(ann.post(target, "x".repeat(4_000_001), :form))
    set_disk_fault(:full)
    refusals.push(
      if path == "/sweeps" {
        scenes.submit(ann, [small_config(1)])
      } else {
        ann.post(target, form, :form)
      }
    )

    for reply in refusals {
      expect reply.status() >= 400
      if path.starts_with("/forms/") {
        expect reply.header("content-type").starts_with("text/html")
        expect reply.contains("role='alert'") and reply.contains("href=\"/\"")
      } else {
        expect not reply.text_at("error").is_empty()
      }
    }
  })
}

test "running or deleting a sweep returns to the designs, for all sweeps, with the same ceiling" {
  scenarios.run(main.main, () => {
    ann = sign_up("ann")
    id = run_sweep(ann, eight_designs())
    page = ann.get(with_ceiling(ann.get("/?view=designs&sweep={id}&offset=1"), "+30%"))

    // A form that was refused still remembers the view.
    form = "slots=2&windows=0&frames=100&seeds=1"
    refused = ann.post(action_in(page, "fields"), "nodes=x&{form}", :form)
    expect refused.status() == 400 and action_in(refused, "fields") == action_in(page, "fields")

    after_run =
      ann.get(ann.post(action_in(page, "fields"), "nodes=1&{form}", :form).header("location"))
    expect after_run.contains("Designs 1 to 3 of 3") and after_run.contains(`value="+30%"`)

    after_delete = ann.get(ann.post(action_in(page, "delete"), "", :form).header("location"))
    expect after_delete.contains("Designs 1 to 1 of 1") and after_delete.contains(`value="+30%"`)

    runs = ann.get(link_in(after_delete, "Runs"))
    expect ann.post(action_in(runs, "delete"), "", :form).header("location") == "/"
  })
}

test "the page's own Delete button returns to all sweeps, and not to the others that were chosen" {
  scenarios.run(main.main, () => {
    dee = sign_up("dee")
    kept = run_sweep(dee, extreme_seeds())
    doomed = run_sweep(dee, design(2, 65_535, (0, 65_534), [1, 5], frames: 20))
    _ = run_sweep(dee, design(3, 4, (0, 3), [1]))

    chosen = dee.get("/?view=designs&ceiling=50&sweep={kept}&sweep={doomed}")
    action = "/forms/sweeps/{doomed}/delete?view=designs&ceiling=50"
    expect chosen.contains("action=\"{action}\"")
    address = dee.post(action, "", :form).header("location")
    expect address == "/?view=designs&ceiling=50"

    page = dee.get(address)
    expect column_in(page, "Designs", "Nodes") == "3, 4"
    expect column_in(page, "Designs", "Success rate") == "41.50%, 38.50%"
    expect column_in(page, "Designs", "Verdict") == "Too few seeds, Best"
  })
}
