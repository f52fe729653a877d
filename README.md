# Slotted Beacon Collision Lab

An HTTP service that runs seeded simulations of slotted beacon broadcast with randomized backoff. Designers submit sweeps of configurations, which run in the background, and compare their collision rates on a page that updates as results come in.

As a frame starts, each node that has no beacon waiting draws a backoff from the window, waits that many slots, and sends. A wait that's longer than the frame carries on into the next. Each run counts its successes, collisions and idle slots, and has two rates:

- `collision_rate` is collisions over all slots.
- `busy_collision_rate` is collisions over the slots in which anyone sent, and is null if nobody did.

## Running it

    stet build
    tmp/main

Open http://127.0.0.1:8080, create an account, and run a sweep. The settings are `HOST`, `PORT`, `DATA` (the folder for its data, `data` by default) and `MAX_RUN_STEPS`. A program can do the same, with a cookie for its session:

    curl -c /tmp/jar 127.0.0.1:8080/join --json '{"name": "ann", "password": "a long password"}'
    curl -b /tmp/jar 127.0.0.1:8080/sweeps --json '{"configurations": [
      {"nodes": 10, "slots_per_frame": 16, "backoff_min": 0, "backoff_max": 15, "frames": 1000, "seed": 42},
      {"nodes": 10, "slots_per_frame": 16, "backoff_min": 0, "backoff_max": 7, "frames": 1000, "seed": 42}]}'
    curl -b /tmp/jar '127.0.0.1:8080/runs.csv?order=busy_collision_rate'

| Route | What it does |
|-|-|
| `POST /join`, `POST /login`, `POST /logout`, `DELETE /me` | Accounts and sessions |
| `POST /sweeps` | Queues a sweep, and answers 202 with its `id`. A single run is a sweep of one. Send an `idempotency-key` header to retry safely |
| `GET /sweeps/:id`, `DELETE /sweeps/:id` | Shows how many of its runs have finished, or deletes it |
| `GET /sweeps` | Lists your sweeps, newest first. It takes `limit`, and `from` with the last page's `next` |
| `GET /runs` | Compares your runs. It takes any number of `sweep` ids, `offset`, `limit`, and an `order` of `newest`, `collision_rate` or `busy_collision_rate`. An unfinished run's counts are null |
| `GET /runs.csv` | The same as one CSV file, with no paging |
| `GET /updates` | Sends the server-sent event `changed` whenever your sweeps change |

A configuration may have 1 to 65,535 nodes and slots per frame, up to a billion frames, backoffs from 0 to a billion, and any signed 64-bit seed. Its frames times (nodes + slots per frame) can't be above `MAX_RUN_STEPS`, which is ten billion by default, or tens of seconds of work. A sweep may have 10,000 runs, and a designer may keep 100,000.

## What's proved, and what isn't

Proved, for every configuration:
- Two finished simulations of the same configuration and seed have the same counts, wherever each was paused.
- Within a frame, a slot is counted as a collision exactly when two or more nodes send in it, as a success when exactly one does, and as idle otherwise.
- A simulation's three counts add up to its frames times its slots per frame.
- Every backoff that's drawn is inside the window.

Checked at every read: a saved sweep or run is only opened for the designer who owns it. That trusts signing in, and doesn't cover ids or numbers of rows.

Checked at every save: a designer changes only their own rows, a run's counts add up, and its configuration and counts never change afterward.

Only tested:
- Carrying waits from frame to frame and totalling the frames, against a slot-by-slot model, counts from a separate program, and what probability predicts.
- That both ends of a window are drawn.
- That the counts are saved with the right run, and the rates, order, JSON, CSV and HTML that show them.
- That an accepted sweep finishes despite crashes and disk faults, that a large sweep doesn't hold up a colleague's run, and that each change sends an event.
- That the page refreshes. test/live.sh runs its script in Node.js, against the built server and a stand-in for a browser, so no test sees the page drawn. It's skipped unless `nodejs` is on the PATH, or `NODE` names the program.
