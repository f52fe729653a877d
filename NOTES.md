# Notes

## Rules that must always hold
1. The same configuration and seed always give me the same counts, whether the run is simulated or reused.
2. A slot is a collision exactly when two or more nodes send in it, a success when exactly one does, and idle otherwise.
3. The three counts add up to the frames times the slots per frame for a run, and to that times the finished seeds for a design.
4. Every backoff is inside my window, and both of its ends can be drawn.
5. Up to 63 busy colleagues can't keep my run from starting, or take much more than their share of the time, whatever they run.
6. A sweep that was accepted gets finished, even after a crash. Its results never change, even if I delete a sweep whose runs it reused.
7. Nobody else can see or change my sweeps.
8. A design's counts, rates and margin depend only on which seeds have finished, never on how often, in what order or in which sweeps they ran.
9. No rival beats the success rate of a design that's called best.
10. Typing a design's rate of busy slots, as the page shows it, as the ceiling never leaves that design out.
11. The page shows each result as it comes in, wherever my focus is. That refresh never disturbs a ceiling that I'm typing, or moves my focus to a different link or button, above all to another sweep's Delete.
12. A sweep that's deleted elsewhere, as in another tab or through the API, never takes away my page, my other chosen sweeps or a ceiling that I'm typing.

## Other rules

### The simulation
- A backoff of 0 sends in the frame's first slot. A node draws again at the start of the frame after the one that it sent in, and never repeats a beacon that collided.

### Waiting and taking turns
- Each designer has up to 8 runs in progress, and gets all 8 beside up to 63 busy colleagues. The server has up to 683, of which the last quarter are for designers who have none. Past that, a run waits for others to end.
- A sweep has up to 8 of its runs in the queue at a time, and a designer's runs begin in the order that they were queued. So a single run waits behind up to 8 runs of each of its designer's earlier sweeps, which can take minutes for each sweep.
- Busy designers take turns of about 5 ms on the workers, however many runs they have and however costly those are to simulate. A designer's runs share their turns, and one run uses one worker at a time. A run's first turn is shorter, and it gives up the rest of its last, so a sweep of very short runs gets less than its share.
- A deleted sweep's runs stay in the queue until their turn comes. A sweep that would give its designer more than 200,000 there is refused with 409.
- A run that a restart cuts short begins again from its first frame.

### Reuse
- A run is reused if its designer still has a finished twin, however old, and even if that was itself reused. It's finished in the 202 reply, wherever it comes in the sweep and however busy the workers are. A run whose twin is only waiting or running is simulated.
- A reused run is listed like any other, and counts toward every limit as if it had to be simulated.
- A sweep's `reused` never changes. The page says "4 of 4, 2 reused", or just "4 of 4" if none was.
- A sweep from before the lab reused runs has a `reused` of 0. A retry with an idempotency key gets the first reply word for word, so a reply from back then has no `reused`.

### Comparing runs and designs
- Runs are ordered from the lowest rate to the highest. Those that tie keep the order of `newest`, and those with no rate come last.
- A design's seed counts once, however often it's repeated, and is finished if any of its chosen runs is. A design's rates are those of its summed counts, so with no finished seed it has neither.
- For n finished seeds, the margin is Student's two-sided t for n − 1 degrees of freedom, times the sample standard deviation of their success rates, over √n. It's right to one part in a thousand, however large the counts.
- A design's rivals have the same number of nodes and a margin, whichever page they're on. Several may be `best`, and a design is `close` if its rate plus its margin is at least some best rival's rate minus that rival's margin.
- Success rates are compared as exact fractions, so two that print alike may not tie. Designs that tie are listed by slots per frame, the window's low end, its high end and frames, lowest first. Those with no success rate come last for their number of nodes.

### The ceiling
- A ceiling leaves out each design whose busy collision rate, as the API reports it, is above it, from `total` and the verdicts too. A design exactly at it, or with no such rate, stays. If it leaves nothing, the page says so.
- The API refuses anything but a number from 0 to 1 with 400, even an empty value. The page takes a percentage, with or without a % sign, and blank means none. There a bad value comes back as typed, with the reason, and no designs are shown until it's mended. The runs view has no ceiling, and so refuses none.

### The page
- It lists the 10 newest sweeps and any others that are being compared, and 200 runs or designs at a time.
- Both views round the rate of busy slots up to two decimals, and say so. An exact rate stays as it is, and the least above zero shows as 0.01%. Other percentages are rounded to the nearest, but one between zero and 0.01% shows as <0.01%. The API and the files round nothing.
- Switching between runs and designs keeps the chosen sweeps. Paging, choosing sweeps and downloading keep the ceiling.
- The page's own Run and Delete buttons return to the same view, for all sweeps, with the ceiling that was applied. Delete does so even if its sweep has already gone.
- A chosen sweep that isn't there, or is a colleague's, is left out of both views and their downloads, and the page says that one wasn't found. If none is left, it says so, shows no runs or designs, and offers All sweeps and no download. The API and the files answer 404.
- It refreshes at most once a second, and not while its tab is hidden.
- A refresh keeps the designer's place, as it is when the new results are put in, though selected text may be lost. The page doesn't scroll, and each table stays scrolled sideways as far as it was, or now can be. The focus follows the link or button that does the same job for the same sweep or run, and none has it if that's no longer shown. A focus outside the results stays there.

### Accounts
- Deleting an account deletes its sweeps, so someone who later takes its name starts with nothing.

### Speed
- With 90,000 finished runs saved, a sweep of 10,000 is accepted within a second, however many of them are reused.
- With 100,000 runs, the list of designs, its file and its page each answer within a second.
