# Slotted Beacon Collision Lab

The lab helps the designers of a low-power sensor network to pick a frame length and a backoff window before the hardware exists. It simulates nodes that broadcast beacons on a shared channel, and says which settings get the most beacons through. It's an HTTP service, with a page for people and routes for programs.

Time is divided into frames, and each frame into slots. As a frame starts, each node that has no beacon waiting draws a backoff from the window, waits that many slots, and sends. A wait that's longer than the frame carries on into the next. A slot is a success if exactly one node sends in it, a collision if two or more do, and idle if none does.

## Picking a design

Build the lab, and start it:

    stet build
    tmp/main

Open http://127.0.0.1:8080, create an account, and fill in the form with the settings that you want to try and at least two seeds. Press Run, and then follow the Designs link. The page fills in as the results come, and marks the best design.

You can do the same from another terminal, with curl 7.82 or later. Your ids and times will differ from these. First sign up, which saves your session's cookie:

```sh
curl -s -w '\n' -c /tmp/jar 127.0.0.1:8080/join --json '{"name": "ann", "password": "a long password"}'
```
```text
{"id":"m066481153c3106644472f86b69251a64","name":"ann","role":0,"disabled":false,"invited":false,"guest":false,"unconfirmed":false}
```

Submit two backoff windows, with three seeds for each:

```sh
curl -s -w '\n' -b /tmp/jar 127.0.0.1:8080/sweeps --json '{"configurations": [
  {"nodes": 4, "slots_per_frame": 4, "backoff_min": 0, "backoff_max": 3, "frames": 1000, "seed": 1},
  {"nodes": 4, "slots_per_frame": 4, "backoff_min": 0, "backoff_max": 3, "frames": 1000, "seed": 2},
  {"nodes": 4, "slots_per_frame": 4, "backoff_min": 0, "backoff_max": 3, "frames": 1000, "seed": 3},
  {"nodes": 4, "slots_per_frame": 4, "backoff_min": 0, "backoff_max": 7, "frames": 1000, "seed": 1},
  {"nodes": 4, "slots_per_frame": 4, "backoff_min": 0, "backoff_max": 7, "frames": 1000, "seed": 2},
  {"nodes": 4, "slots_per_frame": 4, "backoff_min": 0, "backoff_max": 7, "frames": 1000, "seed": 3}]}'
```
```text
{"id":"066481153c7390906ecbf3186458e79c","submitted_at":"2027-01-07T20:57:10.106Z","runs":6,"finished":0,"reused":0}
```

They run in the background, so wait until all six have finished. Then compare the two designs, showing just a few of the columns:

```sh
until curl -s -b /tmp/jar '127.0.0.1:8080/sweeps?limit=1' | grep -q '"finished":6,'; do sleep 1; done
curl -s -b /tmp/jar 127.0.0.1:8080/designs.csv | cut -d, -f3,4,12-15
```
```text
backoff_min,backoff_max,busy_collision_rate,success_rate,margin,verdict
0,3,0.38319697154719745,0.42091666666666666,0.01703416524923129,best
0,7,0.25681375730045425,0.38175,0.007529642750000001,behind
```

The window 0-3 gets the most beacons through, but 38% of its busy slots are collisions. If you can accept only 30%, set that as a ceiling, and the window 0-7 becomes the best:

```sh
curl -s -b /tmp/jar '127.0.0.1:8080/designs.csv?max_busy_collision_rate=0.3' | cut -d, -f3,4,12-15
```
```text
backoff_min,backoff_max,busy_collision_rate,success_rate,margin,verdict
0,7,0.25681375730045425,0.38175,0.007529642750000001,best
```

## Reading the results

A *run* is one simulation of a configuration, which includes its seed, and a *sweep* is a list of runs that you submit together. Each run counts its successes, collisions and idle slots, and has two rates:

- `collision_rate` is collisions over all slots. It flatters a narrow window, in which every beacon may collide while most slots stay idle.
- `busy_collision_rate` is collisions over the slots in which anyone sent, and is null if nobody did.

A *design* is a configuration without its seed. Its counts are summed over its finished seeds, and it has those two rates and three more results:

- `success_rate` is successes over all slots.
- `margin` is half the width of the success rate's 95% confidence interval. It takes two finished seeds, and so does a verdict.
- `verdict` compares the designs that have the same number of nodes and a margin. A design is `best` if none has a higher success rate. It's `close` if its interval reaches a best design's, so that the gap could be luck, and otherwise it's `behind`.

If you've already finished a run with the same configuration and seed, the lab *reuses* its counts at once, so adding seeds to a sweep costs only the new ones. Your sweeps are private, and are never reused for a colleague. To share results, pass on a CSV file, or a configuration and its seed. NOTES.md has the finer rules.

## Routes and limits

| Route | What it does |
|-|-|
| `POST /join`, `POST /login`, `POST /logout`, `DELETE /me` | Accounts and sessions |
| `POST /sweeps` | Queues a sweep, and answers 202 with its `id`. A single run is a sweep of one. Send an `idempotency-key` header to retry safely |
| `GET /sweeps/:id`, `DELETE /sweeps/:id` | Shows how many of its `runs` have `finished`, and how many of those were `reused`, or deletes it and stops its runs |
| `GET /sweeps` | Lists your sweeps, newest first. It takes `limit`, and `from` with the last page's `next` |
| `GET /runs` | Compares your runs. It takes `sweep` ids, `offset`, `limit`, and an `order` of `newest`, `collision_rate` or `busy_collision_rate`. An unfinished run's counts are null |
| `GET /runs.csv` | The same as one CSV file, with no paging |
| `GET /designs` | Compares your designs, by fewest nodes and then highest success rate. It takes `sweep`, `offset` and `limit` as `/runs` does, and a `max_busy_collision_rate` from 0 to 1 |
| `GET /designs.csv` | The same as one CSV file, with no paging |
| `GET /updates` | Sends the server-sent event `changed` whenever your sweeps change |

To choose several sweeps, repeat `sweep`, and to choose them all, leave it out. The address has to fit in 32 KB, so naming 800 sweeps works, and naming 900 gets 414.

A configuration may have 1 to 65,535 nodes and slots per frame, up to a billion frames, backoffs from 0 to a billion, and any signed 64-bit seed. Its frames times (nodes + slots per frame) can't be above the server's `MAX_RUN_STEPS` setting, which is ten billion by default, or about a minute of work. A sweep may have 10,000 runs, and a designer may keep 100,000.

## Running the server

The server takes its settings from the environment. By default it serves only this machine, with a `HOST` of 127.0.0.1 and a `PORT` of 8080. `DATA` is the folder for its data, which is `data` by default.

Back up the data before you upgrade, since an older build may refuse it afterward. To do that, stop the server and copy the whole folder.

### Serving a team

Run it for one team, on its own network. Anyone who can reach it may sign up, and a large enough crowd of accounts can hold up everyone's runs.

`HOSTS` lists the names that it answers to, and `STET_BEHIND_PROXY` says how browsers reach it. It refuses to serve a team until you've made that choice.

**Behind a proxy with TLS, which is recommended:**

    HOSTS=lab.example.com STET_BEHIND_PROXY=https HOST=127.0.0.1 PORT=8080 DATA=data tmp/main

Have a proxy on the same machine serve https://lab.example.com, and pass requests to 127.0.0.1:8080. It should keep their `Host`, add `X-Forwarded-For`, allow bodies of 4 MB, and not buffer `/updates`.

**Without a proxy:**

    HOSTS=lab.example.com STET_BEHIND_PROXY=none HOST=0.0.0.0 PORT=8080 DATA=data tmp/main

The team opens http://lab.example.com:8080. This sends passwords and sessions in the clear, so anyone who can watch the network can sign in as any designer.

## What's proved, and what's only tested

`stet prove --thorough` checks the proofs, and `stet test --thorough --scripts` runs the tests.

### Proved

**The simulation** follows the description at the top of this file, for every configuration. The proofs compare it with src/timeline.stet, which shares only the library's random generator with it.
- Each slot is counted as what it was, and the three counts add up to the frames times the slots per frame.
- Every backoff is drawn from the whole window, including both ends, and its node sends exactly that many slots later. No node falls silent, or has two beacons waiting.
- The same configuration and seed give the same counts, wherever a run was paused.

**What gets saved** is right, though it isn't proved that anything gets saved. These proofs trust the storage library, signing in, and a queued run's record of whose it is. They also trust what an earlier release saved, and any counts reused from that.
- A run's counts are those of its own configuration, whether it was simulated or reused.
- A sweep keeps all of its runs until it's deleted, gains no others, and counts the finished ones correctly.
- A change touches only the sweeps and runs of the designer that it's made for.

**Accepting, finishing and deleting** are each proved for the function that does it. It's only tested that the rest of the server gives those the right sweep or run, and does nothing else to a designer's sweeps.
- A sweep is saved with its configurations in order. A run is reused exactly when its designer has already finished the same one, and `reused` counts those and never changes.
- A simulated run gets the simulation's counts, unless its sweep has gone.
- Deleting a sweep leaves every other as it was, even one that reused its runs.

**The designs that are listed** follow these rules, before they're paged and written out. It's only tested that the right designs are listed, with the right seeds and counts.
- A design's counts add up to its finished seeds times its frames times its slots per frame.
- It has a margin and a verdict exactly when it has at least two finished seeds.
- It's then called best exactly when no listed design with a margin and the same number of nodes has a higher success rate.

### Checked as the server runs

- Every save checks that no run's configuration or counts are replaced, and that simulated counts go to a run that was queued and unfinished. The proofs above need those checks, since none follows a run through the queues. A save also checks that a sweep has as many runs as it says, and that a designer keeps at most 100,000.
- Every read checks that a sweep or run is opened only for its owner, as signing in names them. That doesn't cover ids, how many sweeps or runs there are, or the search for a run to reuse, which is written to look only among the designer's own.

### Only tested

- The generator draws evenly, and each release gives the same counts as a separate program did.
- No reply tells one designer about another's sweeps.
- A sweep within the limits is accepted and finishes, even after crashes and disk faults. Each run that isn't reused gets simulated, and reuse gets no sweep past a limit.
- Deleting a sweep stops its runs, and deleted sweeps can't fill the queue.
- Up to 64 busy designers each get 8 runs in progress and about equal time, and a sweep uses the workers that colleagues' single runs leave free. Most of that is tested in simulated time, and a few cases on the built server.
- A design's counts, rates, margin and place in the list, the ceiling, and the choice between `close` and `behind` agree with a slow model, however the runs are repeated or ordered.
- The largest sweep is accepted, and the designs of 100,000 runs are listed, within a second.
- Requests and forms are read correctly or refused with a reason, and the JSON, the CSV files and the page show the right numbers. That includes rounding a rate so that it works as a ceiling, and leaving out missing sweeps.
- The page refreshes after each change, and keeps the focus, the scrolling and a ceiling that's being typed. That's tested with a stand-in for a browser, so no test sees the page drawn, or a real browser's focus and scrolling. It's skipped unless `nodejs` is on the PATH, or `NODE` names the program.
- This file's example and its commands for a team work. They're tried on one machine with no real proxy, and are skipped unless `curl` is on the PATH.
