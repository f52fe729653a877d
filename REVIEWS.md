# Reviews

## 2027-01-07: an independent review
I read the spec, the code and the claims, and ran the built server on four cores. I tried:
- each limit's edges, odd ids, cursors and form fields, and a stranger and a colleague on each route that reads or deletes sweeps
- six configurations against a separate model with another generator, whose counts agreed to within chance
- 100,000 runs in 10 sweeps and in 100,000 sweeps, read while every worker was busy (at most 0.3 s a read)
- many callers at once on one idempotency key, one delete and the limit of 100,000 runs
- a kill and a shutdown while busy, leaving in the middle of a sweep, and taking the name of someone who had left
- up to 260 busy designers beside one single run

I saw no wrong count, lost result or leak. There was no browser, so I didn't see the page drawn.

### Bugs, worst first, all since fixed
1. **One designer can fill the server's memory and disk, past their limit.** Queue 40 long runs, and then submit and delete a sweep of eight, 20,000 times. A designer may keep 100,000 runs, so what they cost should have a bound. With 41 runs kept, the server grew from 16 MB to 82 MB in 30 s, still held 74 MB after a restart, and refused nothing.
2. **Signing up on the page gives the wrong reason.** A password of `x` or `password` should be called too short or too common, as `POST /join` does. The page said "The name or the password is wrong." A name that ends in a space got "bad_name".
3. **The form refuses a sweep that's within the limits.** Paste 10,000 seeds of ten digits. README.md allows 10,000 runs, and `POST /sweeps` takes these. The form got 413.
4. **Some of a form's refusals are raw JSON.** Press Run, Delete or Sign out after the session has ended. A browser should get the sign-in page, and it got `{"error":"bad_key",…}`. The 413 above was JSON too.

### For the owner to decide
The spec doesn't settle these, so the review left them as they were. The owner has since decided each one, and NOTES.md has the rules.
1. **A crowd can hold up a single run.** Beside 130 designers with eight of the longest runs each, a tiny run took 1 s. At 176 it hadn't finished after two minutes, since all 512 places were taken, and by my estimate it would wait for an hour or more. Anyone may sign up, and I made 300 accounts from one address without being refused. If strangers can reach the service, sign-up should need an invitation. If there are really that many designers, the 512 can be raised, at a cost in memory.
2. **A designer's single run waits behind their own sweeps.** A tiny run took 162 s behind eight of the longest. Behind ten sweeps it waited for 73 runs to end, though NOTES.md said one, and now says what happens. The alternative is to start a run of the newest sweep first.
3. **A restart loses the runs in progress.** They begin again and come to the same counts, but on a busy server each may have been going for many minutes. The alternative is to save each run's progress.
4. **A refresh replaces the whole of the results,** up to once a second during a sweep. From reading src/web/live.js, that would drop the keyboard's focus, a selection and a table's sideways scroll, so Delete may be hard to reach without a mouse. It needs a look in a real browser.

### What the claims permit
- `submit` could refuse every sweep, and `remove_member` could remove nothing. `delete` could take a designer's other sweeps with it. Tests cover all three.
- `queue_more` could add no job, though its comment said that a sweep never stalls. The comment and README.md now say that this is only tested.
