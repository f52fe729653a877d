# Notes

## Open questions about the spec
- **When does a node draw a backoff, and what if it's longer than the frame?** A node with no beacon waiting draws one as a frame starts, and a backoff of 0 sends in that frame's first slot. A longer wait than the frame carries on into the next frames. The node draws again at the start of the frame after the one that it sent in, and never repeats a beacon that collided.
- **What is the collision rate a share of?** `collision_rate` is collisions over all slots. That flatters a narrow window, in which every beacon may collide while most slots stay idle. So `busy_collision_rate`, which is collisions over the slots in which anyone sent, is reported beside it.
- **May designers see each other's results?** No. Anyone who can reach the service may sign up, so each designer's sweeps are private. They can share a CSV file, or a configuration and its seed.
- **Should a designer's single run go ahead of their own sweeps?** The spec only promises that of a colleague's. Today it waits its turn behind up to 8 runs of each of their earlier sweeps, which can take minutes for each sweep.
- **How many designers may be busy at once, and may anyone sign up?** Rule 5 stops holding at about 176 designers with long sweeps, and one stranger can make that many accounts. REVIEWS.md has the choices.

## Rules that must always hold
1. The same configuration and seed always give me the same counts.
2. A slot is a collision exactly when two or more nodes send in it, a success when exactly one does, and idle otherwise.
3. A run's three counts add up to its frames times its slots per frame.
4. Every backoff is inside my window, and both of its ends can be drawn.
5. A colleague's large sweep doesn't hold up my single run.
6. A sweep that was accepted gets finished, even after a crash, and its results never change.
7. Nobody else can see or change my sweeps.

## Other rules
- Runs that tie in a rate keep the order of `newest`, and runs with no rate come last.
- A run that a restart cuts short begins again from its first frame.
- Deleting a sweep stops its runs, and deleting an account deletes its sweeps.
- A sweep has up to 8 of its runs in the queue at a time, and if it's deleted, those stay until their turn comes. A sweep that would give its designer more than 200,000 there is refused with 409.
- Each designer has up to 8 runs in progress, and the server up to 512. Past that, a run waits for others to end, and a designer's runs begin in the order that they were queued.
- The page lists the 10 newest sweeps and any others that are being compared, and 200 runs at a time. It refreshes at most once a second, and not while its tab is hidden.
