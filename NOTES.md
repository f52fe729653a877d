# Notes

## Rules that must always hold
1. The same configuration and seed always give me the same counts.
2. A slot is a collision exactly when two or more nodes send in it, a success when exactly one does, and idle otherwise.
3. A run's three counts add up to its frames times its slots per frame.
4. Every backoff is inside my window, and both of its ends can be drawn.
5. A colleague's large sweep doesn't hold up my single run, so long as no more than 63 colleagues are busy.
6. A sweep that was accepted gets finished, even after a crash, and its results never change.
7. Nobody else can see or change my sweeps.
8. A refresh never moves my focus to a different link or button, above all to another sweep's Delete.
9. The page shows each result as it comes in, wherever my focus is.

## Other rules
- A node with no beacon waiting draws a backoff as a frame starts, and a backoff of 0 sends in that frame's first slot. A longer wait than the frame carries on into the next frames. The node draws again at the start of the frame after the one that it sent in, and never repeats a beacon that collided.
- `collision_rate` is collisions over all slots. That flatters a narrow window, in which every beacon may collide while most slots stay idle. So `busy_collision_rate`, which is collisions over the slots in which anyone sent, is reported beside it.
- Anyone who can reach the service may sign up, because it's for one team on its own network.
- Each designer's sweeps are private. To share results, they pass on a CSV file, or a configuration and its seed.
- A designer's single run waits its turn behind up to 8 runs of each of their own earlier sweeps, which can take minutes for each sweep.
- Runs that tie in a rate keep the order of `newest`, and runs with no rate come last.
- A run that a restart cuts short begins again from its first frame.
- Deleting a sweep stops its runs, and deleting an account deletes its sweeps.
- A sweep has up to 8 of its runs in the queue at a time, and if it's deleted, those stay until their turn comes. A sweep that would give its designer more than 200,000 there is refused with 409.
- Each designer has up to 8 runs in progress, and the server up to 512. Past that, a run waits for others to end, and a designer's runs begin in the order that they were queued.
- The page lists the 10 newest sweeps and any others that are being compared, and 200 runs at a time. It refreshes at most once a second, and not while its tab is hidden.
- A refresh keeps the designer's place, as it is when the new results are put in. Each table stays scrolled sideways as far as it was, or as far as it now can be, and the page doesn't scroll. Selected text may be lost.
- After a refresh, the focus is on the link or button that does the same job for the same sweep or run, wherever its row has moved. If that's no longer shown, none has it. A focus outside the results stays there.
