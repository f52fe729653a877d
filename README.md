# Slotted Beacon Collision Lab

The lab helps the designers of a low-power sensor network to pick a frame length and a backoff window before the hardware exists. It simulates nodes that broadcast beacons on a shared channel, and says which settings get the most beacons through. It's an HTTP service, with a page for people and routes for programs.

Time is divided into frames, and each frame into slots. As a frame starts, each node that has no beacon waiting draws a backoff from the window, waits that many slots, and sends. A wait that's longer than the frame carries on into the next. A slot is a success if exactly one node sends in it, a collision if two or more do, and idle if none does.

## Picking a design

Build the lab, and start it:

    stet build
    tmp/main

Open http://127.0.0.1:8080, create an account, and fill in the form with the settings that you want to try and at least two seeds. Press Run, and then follow the Designs link. The page fills in as the results come, and marks the best design.

You can do the same from another terminal, with curl 7.82 or later. Your ids and times will differ from these. First sign up, which saves your session's cookie:

```sh
curl -s -w '\n' -c /tmp/jar 127.0.0.1:8080/join --json '{"name": "ann", "password": "a long password"}'
```
```text
{"id":"m066481153c3106644472f86b69251a64","name":"ann","role":0,"disabled":false,"invited":false,"guest":false,"unconfirmed":false}
```

Submit two backoff windows, with three seeds for each:

```sh
curl -s -w '\n' -b /tmp/jar 127.0.0.1:8080/sweeps --json '{"configurations": [
  {"nodes": 4, "slots_per_frame": 4, "backoff_min": 0, "backoff_max": 3, "frames": 1000, "seed": 1},
  {"nodes": 4, "slots_per_frame": 4, "backoff_min": 0, "backoff_max": 3, "frames": 1000, "seed": 2},
  {"nodes": 4, "slots_per_frame": 4, "backoff_min": 0, "backoff_max": 3, "frames": 1000, "seed": 3},
  {"nodes": 4, "slots_per_frame": 4, "backoff_min": 0, "backoff_max": 7, "frames": 1000, "seed": 1},
  {"nodes": 4, "slots_per_frame": 4, "backoff_min": 0, "backoff_max": 7, "frames": 1000, "seed": 2},
  {"nodes": 4, "slots_per_frame": 4, "backoff_min": 0, "backoff_max": 7, "frames": 1000, "seed": 3}]}'
```
```text
{"id":"066481153c7390906ecbf3186458e79c","submitted_at":"2027-01-07T20:57:10.106Z","runs":6,"finished":0,"reused":0}
```

They run in the background, so wait until all six have finished. Then compare the two designs, showing just a few of the columns:

```sh
until curl -s -b /tmp/jar '127.0.0.1:8080/sweeps?limit=1' | grep -q '"finished":6,'; do sleep 1; done
curl -s -b /tmp/jar 127.0.0.1:8080/designs.csv | cut -d, -f3,4,12-15
```
```text
backoff_min,backoff_max,busy_collision_rate,success_rate,margin,verdict
0,3,0.38319697154719745,0.42091666666666666,0.01703416524923129,best
0,7,0.25681375730045425,0.38175,0.007529642750000001,behind
```

The window 0-3 gets the most beacons through, but 38% of its busy slots are collisions. If you can accept only 30%, set that as a ceiling, and the window 0-7 becomes the best:

```sh
curl -s -b /tmp/jar '127.0.0.1:8080/designs.csv?max_busy_collision_rate=0.3' | cut -d, -f3,4,12-15
```
```text
backoff_min,backoff_max,busy_collision_rate,success_rate,margin,verdict
0,7,0.25681375730045425,0.38175,0.007529642750000001,best
```

## Reading the results

A *run* is one simulation of a configuration, which includes its seed, and a *sweep* is a list of runs that you submit together. Each run counts its successes, collisions and idle slots, and has two rates:

- `collision_rate` is collisions over all slots. It flatters a narrow window, in which every beacon may collide while most slots stay idle.
- `busy_collision_rate` is collisions over the slots in which anyone sent, and is null if nobody did.

A *design* is a configuration without its seed. Its counts are summed over its finished seeds, and it has those two rates and three more results:

- `success_rate` is successes over all slots.
- `margin` is half the width of the success rate's 95% confidence interval. It takes two finished seeds, and so does a verdict.
- `verdict` compares the designs that have the same number of nodes and a margin. A design is `best` if none has a higher success rate. It's `close` if its interval reaches a best design's, so that the gap could be luck, and otherwise it's `behind`.

If you've already finished a run with the same configuration and seed, the lab *reuses* its counts at once, so adding seeds to a sweep costs only the new ones. Your sweeps are private, and are never reused for a colleague. To share results, pass on a CSV file, or a configuration and its seed. NOTES.md has the finer rules.

## Routes and limits

| Route | What it does |
|-|-|
| `POST /join`, `POST /login`, `POST /logout`, `DELETE /me` | Accounts and sessions |
| `POST /sweeps` | Queues a sweep, and answers 202 with its `id`. A single run is a sweep of one. Send an `idempotency-key` header to retry safely |
| `GET /sweeps/:id`, `DELETE /sweeps/:id` | Shows how many of its `runs` have `finished`, and how many of those were `reused`, or deletes it and stops its runs |
| `GET /sweeps` | Lists your sweeps, newest first. It takes `limit`, and `from` with the last page's `next` |
| `GET /runs` | Compares your runs. It takes `sweep` ids, `offset`, `limit`, and an `order` of `newest`, `collision_rate` or `busy_collision_rate`. An unfinished run's counts are null |
| `GET /runs.csv` | The same as one CSV file, with no paging |
| `GET /designs` | Compares your designs, by fewest nodes and then highest success rate. It takes `sweep`, `offset` and `limit` as `/runs` does, and a `max_busy_collision_rate` from 0 to 1 |
| `GET /designs.csv` | The same as one CSV file, with no paging |
| `GET /updates` | Sends the server-sent event `changed` whenever your sweeps change |

To choose several sweeps, repeat `sweep`, and to choose them all, leave it out. The address has to fit in 32 KB, so naming 800 sweeps works, and naming 900 gets 414.

A configuration may have 1 to 65,535 nodes and slots per frame, up to a billion frames, backoffs from 0 to a billion, and any signed 64-bit seed. Its frames times (nodes + slots per frame) can't be above the server's `MAX_RUN_STEPS` setting, which is ten billion by default, or about a minute of work. A sweep may have 10,000 runs, and a designer may keep 100,000.

## Running the server

The server takes its settings from the environment. By default it serves only this machine, with a `HOST` of 127.0.0.1 and a `PORT` of 8080. `DATA` is the folder for its data, which is `data` by default.

Back up the data before you upgrade, since an older build may refuse it afterward. To do that, stop the server and copy the whole folder.

### Serving a team

Run it for one team, on its own network. Anyone who can reach it may sign up, and a large enough crowd of accounts can hold up everyone's runs.

`HOSTS` lists the names that it answers to, and `STET_BEHIND_PROXY` says how browsers reach it. It refuses to serve a team until you've made that choice.

**Behind a proxy with TLS, which is recommended:**

    HOSTS=lab.example.com STET_BEHIND_PROXY=https HOST=127.0.0.1 PORT=8080 DATA=data tmp/main

Have a proxy on the same machine serve https://lab.example.com, and pass requests to 127.0.0.1:8080. It should keep their `Host`, add `X-Forwarded-For`, allow bodies of 4 MB, and not buffer `/updates`.

**Without a proxy:**

    HOSTS=lab.example.com STET_BEHIND_PROXY=none HOST=0.0.0.0 PORT=8080 DATA=data tmp/main

The team opens http://lab.example.com:8080. This sends passwords and sessions in the clear, so anyone who can watch the network can sign in as any designer.

## What's proved, and what isn't

**Proved of the simulation,** for every configuration. src/timeline.stet says what a run means, and shares no code with the simulation but the library's random generator.
- Over a whole run, a slot is counted as a collision exactly when two or more nodes send in it, as a success when exactly one does, and as idle otherwise.
- As a frame starts, each node with no beacon waiting takes the seed's next backoff, and sends exactly that many slots after the frame's start, even if that's in a later frame. No node falls silent, or has two beacons waiting.
- Every backoff is inside the window. It's the low end plus a draw from as many numbers as the window has, counting both ends. That the generator gives each of those evenly is only tested.
- The three counts add up to the frames times the slots per frame.
- Two finished simulations of the same configuration and seed have the same counts, wherever each was paused. That a later release gives the same counts is only tested, against counts from a separate program.

**Proved of what's saved,** for every route and job. The proofs in this list and the next say that what gets saved is right, and not that anything gets saved. They start from an empty store, so they trust rows that an earlier release saved, and any counts that are reused from those. They also trust the store's tables, and don't cover requests, replies or the queue of jobs.
- Any counts that are saved are those of a whole run of the configuration that's saved with them, whether they were simulated or reused. So a reused run has the counts that simulating it would give.
- Each of a sweep's runs is there, and its `finished` is the number of them that have counts.
- A run is added only with its sweep, and removed only when its sweep has gone.
- A change touches only the sweeps and runs of the designer that it's made for. That trusts signing in, and a job's record of whose it is.

**Proved of the functions that accept a sweep, save a run's counts and delete a sweep.** That the routes and jobs give them the right sweep or run, and do nothing else to a designer's sweeps, is only tested.
- An accepted sweep is saved with the configurations that were read, in order.
- A run is reused exactly when its designer already has a finished run of the same configuration and seed. The sweep's `reused` is the number of those, and doesn't change as its other runs finish.
- When a simulated run is saved, it gets the simulation's counts, unless its sweep has gone.
- Deleting a sweep leaves every other sweep and its runs as they were, including any that reused its runs.

**Proved of the designs that are listed,** for any runs and any ceiling, before they're paged and written out. That each design is listed when it should be, with the right seeds and counts, is only tested.
- A design's three counts add up to its finished seeds times its frames times its slots per frame.
- A design has a margin and a verdict exactly when it has at least two finished seeds.
- Among listed designs that have a margin and the same number of nodes, one is called best exactly when none has a higher success rate. The rates are compared as exact fractions.

**Checked at every save:**
- A run's configuration never changes, and nor do its counts once it has them. This is what keeps a run from getting another configuration's counts, since no proof follows a job through the queues.
- Simulated counts go only to a run that was queued, and hasn't finished yet. The proofs about a sweep's runs rely on this check.
- A sweep has no more runs than it says, and a designer keeps at most 100,000.

**Checked at every read:** a saved sweep or run is only opened for the designer who owns it. That trusts signing in, and doesn't cover ids, numbers of rows or the index of finished runs' configurations. Only src/state.stet can search that index, and it looks only among the designer's own runs.

**Only tested:**
- That no reply, count or refusal tells one designer about another's sweeps.
- That a sweep within the limits is accepted, and that it finishes, even after crashes and disk faults.
- That a sweep's jobs pass over its reused runs and miss none of the rest, which is compared with a model, and that reuse gets no sweep past a limit.
- That a sweep of 10,000 is accepted within a second beside 90,000 finished runs, which test/run.stet tries on the built server.
- That deleting a sweep stops its runs, and that deleted sweeps can't fill the queue.
- That each of 64 designers gets 8 runs in progress, however many the others have. That's in simulated time, and test/run.stet tries 48 and 63 colleagues on the built server.
- That designers take turns, so that a single run gets its share beside the long sweeps of up to 63 colleagues. They get about equal time, however many runs each has and whatever a step of those costs, and a sweep uses the workers that colleagues' single runs leave free. That's in simulated time, and test/run.stet tries three colleagues with four shapes of run on the built server.
- That a design's counts, rates and margin depend only on which seeds have finished. Those numbers, the order, the ceiling and the choice between `close` and `behind` are compared with a slow model. Student's t is compared with its exact series, and the margin is tried with the largest counts.
- That a design's rate of busy slots, as the page shows it, is the lowest ceiling with two decimals that keeps it.
- That the list of designs, its file and its page each answer within a second with 100,000 runs, which test/run.stet tries on the built server.
- Reading requests and the forms, the reasons given for refusing them, and the rates, order, JSON, CSV and HTML that show the counts, including which heading each number is under.
- That the page shows the rest of the chosen sweeps when some are missing, and that its links still work.
- That each change sends an event, and that the page then refreshes, keeping the focus on the same link or button and each table's sideways scroll, and leaving alone a ceiling that's being typed. test/live.sh runs the page's script in Node.js, against the built server and a stand-in for a browser, so no test sees the page drawn, or a real browser's focus and scrolling. It's skipped unless `nodejs` is on the PATH, or `NODE` names the program.
- That both commands for a team start the server and let a designer sign up, and that `HOSTS` alone is refused. test/team.sh runs them on the loopback address, with no real proxy. It's skipped unless `curl` is on the PATH.
