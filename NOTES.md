# Notes

## Open question
- Should the page's own Delete button keep my other chosen sweeps, and a ceiling that I've typed but not applied? Rule 16 says that deleting never takes those away, but the ticket on designs has that button return to all sweeps, with the ceiling that was applied. The fault behind rule 16 was a delete in another tab, so the button still does as it did.

## Rules that must always hold
1. The same configuration and seed always give me the same counts.
2. A slot is a collision exactly when two or more nodes send in it, a success when exactly one does, and idle otherwise.
3. A run's three counts add up to its frames times its slots per frame.
4. Every backoff is inside my window, and both of its ends can be drawn.
5. Up to 63 busy colleagues can't keep my run from starting, or take much more than their share of the time, whatever they run.
6. A sweep that was accepted gets finished, even after a crash, and its results never change.
7. Nobody else can see or change my sweeps.
8. A refresh never moves my focus to a different link or button, above all to another sweep's Delete.
9. The page shows each result as it comes in, wherever my focus is.
10. A design's counts, rates and margin depend only on which seeds have finished, never on how often, in what order or in which sweeps they ran.
11. A design's three counts add up to its finished seeds times its frames times its slots per frame.
12. No rival beats the success rate of a design that's called best.
13. A reused run has exactly the counts that simulating it would give.
14. Deleting one sweep takes nothing from another that reused its runs.
15. Typing a design's rate of busy slots, as the page shows it, as the ceiling never leaves that design out.
16. Deleting a sweep never takes away my page, my other chosen sweeps or a ceiling that I'm typing.

## Other rules
- A node with no beacon waiting draws a backoff as a frame starts, and a backoff of 0 sends in that frame's first slot. A longer wait than the frame carries on into the next frames. The node draws again at the start of the frame after the one that it sent in, and never repeats a beacon that collided.
- `collision_rate` is collisions over all slots. That flatters a narrow window, in which every beacon may collide while most slots stay idle. So `busy_collision_rate`, which is collisions over the slots in which anyone sent, is reported beside it.
- Anyone who can reach the service may sign up, because it's for one team on its own network.
- Each designer's sweeps are private. To share results, they pass on a CSV file, or a configuration and its seed.
- As a sweep is accepted, each of its runs is reused if the designer still has a finished run, however old, with the same nodes, slots per frame, window, frames and seed. It's finished at once with those counts, wherever it comes in the sweep and however busy the workers are. The rest are simulated, even one whose twin is waiting or running. A colleague's runs are never reused.
- A sweep's `reused` never changes, and is 0 if it was saved before runs were reused. `finished` includes those runs, from the 202 reply on. The page says "4 of 4, 2 reused", or just "4 of 4" if none was.
- A retry with an idempotency key gets the first reply as it was, so that has no `reused` if it was given before runs were reused.
- A reused run is otherwise like any other. It has its own row, counts toward the limits, and can be reused in turn. Reuse never gets a sweep past a limit, even if all of its runs match.
- With 90,000 finished runs saved, a sweep of 10,000 is accepted within a second, however many of them match.
- Unless it's reused, a designer's single run waits its turn behind up to 8 runs of each of their own earlier sweeps, which can take minutes for each sweep.
- Runs that tie in a rate keep the order of `newest`, and runs with no rate come last.
- A run that a restart cuts short begins again from its first frame.
- Deleting a sweep stops its runs, and deleting an account deletes its sweeps.
- A sweep has up to 8 of its runs in the queue at a time, and if it's deleted, those stay until their turn comes. A sweep that would give its designer more than 200,000 there, if none of its runs were reused, is refused with 409.
- Each designer has up to 8 runs in progress, and gets all 8 beside up to 63 busy colleagues. The server has up to 683, of which the last quarter are for designers who have none. Past that, a run waits for others to end, and a designer's runs begin in the order that they were queued.
- Busy designers take turns of about 5 ms on the workers, however many runs they have and however costly those are to simulate. A designer's runs share their turns, and one run uses one worker at a time. A run's first turn is shorter, and it gives up the rest of its last, so a sweep of very short runs gets less than its share.
- The page lists the 10 newest sweeps and any others that are being compared, and 200 runs or designs at a time. It refreshes at most once a second, and not while its tab is hidden.
- In both views, the page leaves out each chosen sweep that isn't there, from its download too, and says that one wasn't found. If none is left, it says so, shows no runs or designs, and offers All sweeps and no download. A colleague's sweep is treated as one that never existed. The API and the files answer 404.
- Pressing Delete on a sweep that has already gone returns to the page as usual.
- A refresh keeps the designer's place, as it is when the new results are put in. Each table stays scrolled sideways as far as it was, or as far as it now can be, and the page doesn't scroll. Selected text may be lost.
- After a refresh, the focus is on the link or button that does the same job for the same sweep or run, wherever its row has moved. If that's no longer shown, none has it. A focus outside the results stays there.
- A design is a configuration without its seed. A seed counts once, however often it's repeated, and is finished if any of its chosen runs is. A design's counts are summed over its finished seeds, and its rates are those of the sums. `success_rate` is successes over all slots.
- `margin` is half the width of the success rate's 95% confidence interval. For n finished seeds, that's Student's two-sided t for n − 1 degrees of freedom, times the sample standard deviation of their success rates, over √n. It's right to one part in a thousand, however large the counts.
- With no finished seed, a design has no counts, rates, margin or verdict. With one, it has no margin or verdict.
- A design's rivals have the same number of nodes and a margin, whichever page they're on. It's `best` if no rival has a higher success rate, so several may be. Otherwise it's `close` if its rate plus its margin is at least some best rival's rate minus that rival's margin, and `behind` if not.
- Designs are listed by fewest nodes, and then by highest success rate, with those that have none last. Ties go by slots per frame, the window's low end, its high end and frames, lowest first.
- Success rates are compared as exact fractions, so two that print alike may not tie.
- A ceiling leaves out each design whose busy collision rate, as it's reported, is above it, from `total` and the verdicts too. A design exactly at it, or with no such rate, stays. The API refuses anything but a number from 0 to 1 with 400, even an empty value.
- In both views, the page rounds the rate of busy slots up to two decimals, and says so. An exact rate stays as it is, and the least above zero shows as 0.01%. Its other percentages are rounded to the nearest, and the API and the files round nothing.
- The page takes the ceiling as a percentage, with or without a % sign, and blank means none. A bad value comes back as typed, with the reason, and no designs are shown until it's mended. If the ceiling leaves nothing, the page says so.
- Switching between runs and designs keeps the chosen sweeps. Paging, choosing sweeps and downloading keep the ceiling. Running or deleting a sweep from the designs view returns to it, for all sweeps, with the same ceiling. A refresh never disturbs a ceiling that's being typed.
- With 100,000 runs, the list of designs, its file and its page each answer within a second.
