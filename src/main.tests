// These tests run the real server on a simulated network, disk and clock.
import server/access_test { Customer }
import server/request_search
import server/scenarios { anonymous, day, kill, start, stored_rows, wait }
import server/two_worlds
import ./configs { small_config }
import ./scenes { log_in, sign_up, submit }

// Generated requests ask for runs of any size, so this server refuses those that would take long.
fn with_server(scenario: fn()) {
  scenarios.run(main, settings: ["MAX_RUN_STEPS=1000000"], scenario)
}

test "a sweep is saved once for each idempotency key, and survives a crash" with scenarios {
  with_server(() => {
    ann = sign_up("ann").with_header("idempotency-key", "k")
    for _ in 0..2 {
      expect submit(ann, [small_config(1), small_config(2)]).status() == 202
    }

    kill()
    start([])
    expect stored_rows("runs").size == 2
  })
}

test "a sweep with a bad configuration is refused whole, and says why" with scenarios {
  with_server(() => {
    ann = sign_up("ann")
    good = `{"nodes":5,"slots_per_frame":8,"backoff_min":0,"backoff_max":7,"frames":100,"seed":1}`
    for (from, to, reason) in [
      (`"nodes":5`, `"nodes":0`, "must be 1 to 65535"),
      (`"slots_per_frame":8`, `"slots_per_frame":0`, "must be 1 to 65535"),
      (`"backoff_min":0`, `"backoff_min":-1`, "must be 0 to 1000000000"),
      (`"backoff_min":0`, `"backoff_min":8`, "backoff_min can't be above backoff_max"),
      (`"frames":100`, `"frames":0`, "must be 1 to 1000000000"),
      (`"frames":100`, `"frames":76924`, "can't be above 1000000"),
      (`,"seed":1`, "", "seed"),
    ] {
      reply = ann.post("/sweeps", "\{\"configurations\":[{good},{good.replace(from, to)}]}")
      expect reply.status() == 400 and reply.contains(reason)
    }

    expect submit(ann, []).status() == 400
    expect submit(anonymous(), [small_config(1)]).status() == 401
    expect stored_rows("runs").is_empty()
  })
}

// The next three tests find each route by themselves.
fn set_up_customer(name: Str) -> Customer {
  (owner, spare) = (sign_up(name), log_in(name))
  expect submit(owner, [small_config(1), small_config(2)]).status() == 202

  // A design has no name or id, so a long number of the customer's own shows whose it is.
  form = "nodes=5&slots=8&windows=0-7+0-{987_654_300 + name.size}&frames=100&seeds=1"
  expect owner.post("/forms/sweeps", form, :form).status() == 303
  Customer { people: [owner], leavers: [(spare, spare.new_request("POST", "/logout", ""))] }
}

test "each route keeps designers apart" with scenarios {
  set_time_limit(5m)
  access_test.run(with_server, set_up_customer, [:shared("/style.css"), :shared("/live.js")])
}

test "no sequence of requests breaks a rule" (seed: request_search.Seed) with scenarios {
  request_search.run(with_server, seed, set_up_customer)
}

test "nobody else can tell that Ann has a sweep" with scenarios {
  two_worlds.run(with_server, worlds => {
    (ann, bo) = (set_up_customer("ann").people[0], set_up_customer("bo").people[0])
    _ = worlds.secretly(owner: ann, outsiders: [bo, anonymous()], () => submit(ann, [
      small_config(3),
    ]))
  })
}

test "an old session needs the password to delete the account" with scenarios {
  with_server(() => {
    ann = sign_up("ann")
    wait(day)
    expect ann.delete("/me").status() == 403
    expect ann.call("DELETE", "/me", `{"password":"ann password"}`).status() == 204
  })
}
