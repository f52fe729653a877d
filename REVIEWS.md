# Reviews

## 2027-01-07: an independent review
I read the spec, the code and the claims, and ran the built server on four cores. I tried:
- each limit's edges, odd ids, cursors and form fields, and a stranger and a colleague on each route that reads or deletes sweeps
- six configurations against a separate model with another generator, whose counts agreed to within chance
- 100,000 runs in 10 sweeps and in 100,000 sweeps, read while every worker was busy (at most 0.3 s a read)
- many callers at once on one idempotency key, one delete and the limit of 100,000 runs
- a kill and a shutdown while busy, leaving in the middle of a sweep, and taking the name of someone who had left
- up to 260 busy designers beside one single run

I saw no wrong count, lost result or leak. There was no browser, so I didn't see the page drawn.

### Bugs, worst first, all since fixed
1. **One designer can fill the server's memory and disk, past their limit.** Queue 40 long runs, and then submit and delete a sweep of eight, 20,000 times. A designer may keep 100,000 runs, so what they cost should have a bound. With 41 runs kept, the server grew from 16 MB to 82 MB in 30 s, still held 74 MB after a restart, and refused nothing.
2. **Signing up on the page gives the wrong reason.** A password of `x` or `password` should be called too short or too common, as `POST /join` does. The page said "The name or the password is wrong." A name that ends in a space got "bad_name".
3. **The form refuses a sweep that's within the limits.** Paste 10,000 seeds of ten digits. README.md allows 10,000 runs, and `POST /sweeps` takes these. The form got 413.
4. **Some of a form's refusals are raw JSON.** Press Run, Delete or Sign out after the session has ended. A browser should get the sign-in page, and it got `{"error":"bad_key",…}`. The 413 above was JSON too.

### For the owner to decide
The spec doesn't settle these, so the review left them as they were. The owner has since decided each one, and NOTES.md has the rules.
1. **A crowd can hold up a single run.** Beside 130 designers with eight of the longest runs each, a tiny run took 1 s. At 176 it hadn't finished after two minutes, since all 512 places were taken, and by my estimate it would wait for an hour or more. Anyone may sign up, and I made 300 accounts from one address without being refused. If strangers can reach the service, sign-up should need an invitation. If there are really that many designers, the 512 can be raised, at a cost in memory.
2. **A designer's single run waits behind their own sweeps.** A tiny run took 162 s behind eight of the longest. Behind ten sweeps it waited for 73 runs to end, though NOTES.md said one, and now says what happens. The alternative is to start a run of the newest sweep first.
3. **A restart loses the runs in progress.** They begin again and come to the same counts, but on a busy server each may have been going for many minutes. The alternative is to save each run's progress.
4. **A refresh replaces the whole of the results,** up to once a second during a sweep. From reading src/web/live.js, that would drop the keyboard's focus, a selection and a table's sideways scroll, so Delete may be hard to reach without a mouse. It needs a look in a real browser.

### What the claims permit
- `submit` could refuse every sweep, and `remove_member` could remove nothing. `delete` could take a designer's other sweeps with it. Tests cover all three.
- `queue_more` could add no job, though its comment said that a sweep never stalls. The comment and README.md now say that this is only tested.

## 2027-01-07: a second review, after designs and reuse
I read the spec, the tickets since the first review, the code and the claims, and ran the built server on four cores. I tried:
- cases 1 to 4 of the ticket on reuse, odd ceilings, offsets and form fields, and a colleague and a stranger naming someone else's sweep
- eight callers submitting, retrying and deleting overlapping sweeps through 20 kills. Every sweep that was kept finished, with the counts that another account got by simulating
- 8,500 designs against a separate model, with many ties and several ceilings. Of 1,000 margins over five seeds each, 95.2% covered the true rate
- 100,000 runs as 5,000, 50,000 and 100,000 designs, and in 100,000 sweeps (at most 0.3 s for a lone read, with the workers idle or busy)
- sweeps of 10,000 copies of one finished run, up to the limit (about 0.1 s to accept or delete each), and 104,000 jobs of deleted sweeps behind a long one
- a single run beside 63 busy colleagues (0.24 s), 12 kills during one run, and taking the name of someone who had left
- data from before reuse with a sweep half done, a second server on the same data (refused), and a data file cut short (refused, or mended and logged)

I saw no wrong count, verdict or reuse, no lost result and no leak. There was no browser, so the page's script ran in the stand-in of test/tab.mjs.

### Bugs, since fixed
1. **A refresh throws away the page, and what's being typed, when one of the compared sweeps is deleted.** It's a small one, and nothing saved is lost. Run sweeps A and B, open `/?view=designs&ceiling=50&sweep=A&sweep=B`, and begin to type 25 as the ceiling. Then delete A through the API, or in another tab. The field should keep the focus and its 25, since NOTES.md says that a refresh never disturbs a ceiling that's being typed, and that a focus outside the results stays there. Instead the refresh loaded a 404 page that says only "it wasn't found", with no field and nothing of B. Its link back drops the view, the ceiling and the choice of B. test/live.mjs expects this reload when the only chosen sweep is deleted, but neither the tickets nor NOTES.md make that exception.

### For the owner to decide
The owner has since kept the first two as they are.
1. **A retry from before the upgrade has no `reused`.** NOTES.md names this gap, and I saw it. A client that requires the field would fail on a sweep that was accepted. It only affects idempotency keys that were first used with the old build.
2. **Reuse trusts the counts on disk, whichever release saved them.** The old build's runs were reused, as the ticket asks. No harm comes of that today, but if a release ever corrects the simulation, running a sweep again will copy the old counts. The only way to have a run simulated afresh is to delete every sweep that has it finished.
3. **README.md says that `/runs` takes any number of `sweep` ids,** but an address has to fit in 32 KB. Naming 500 sweeps worked, and 900 got 414, as it did for designs and the page. That matters only to someone who submits runs one at a time and then picks among them.

### What the claims permit
- `designs.compare` could list nothing, or give a design the wrong seeds, any margin, or `close` for `behind`. README.md says that those are only tested, and my model agreed with the program.
- The claims on which runs are reused and on what deleting leaves alone are about `submit`, `record` and `delete`, and not about their callers. A route could delete the wrong one of a designer's sweeps, or a second one, with every claim still true. README.md called these proved for every route and job.

## 2027-01-07: a third review, of what the second didn't try
The code is as the second review saw it, so its bug was still open. I read the spec, the last three tickets, the code and the claims, and ran the built server on four cores, and once on one. I tried:
- the settings in README.md, forms sent from other origins, and a stream after signing out (it ended in 28 s)
- seeds at both ends of their range, odd numbers in JSON and the form, odd ceilings through the page's links and forms, and one idempotency key with another body, route and designer
- a disk that refused writes for a minute during a sweep of 10,000, and about 680 deletes that failed during their sweeps' runs. Every sweep finished, and the first had the counts that another account got
- 2.1 million runs among 21 designers (3 s to restart), 20 of them leaving through five kills, and a memory limit of 128 MB (503 until sweeps were deleted)
- 400 rounds of submitting and deleting 10,000 runs (memory stayed level), and 40 callers reading the page of 100,000 runs (none refused, and a colleague's run took 0.1 s)
- twelve shapes of configuration, single runs beside 1 to 63 colleagues with cheap and costly shapes, and 504 runs of 65,535 nodes

I saw no wrong count, lost result or leak. There was no browser, so I read the page's script and didn't run it.

### Bugs, since fixed
1. **Beside 48 busy colleagues, a designer gets one run at a time, so a tiny run waits for the whole of a long one.** Have 48 colleagues each submit 4 nodes, 4 slots, the window 0-3 and a billion frames, with seeds 1 to 8. Ann submits one such run, and a second later a single run of 100 frames. That should finish at once. NOTES.md has a run wait once its designer has 8 in progress or the server has 512, and here those are at most 1 and 385. Rule 5 also holds up to 63 colleagues. Instead it took 66 s, and ended only after her long run had. With other long runs, it took 0.02 s beside 47 colleagues, and beside 48, 55 and 63 it was still waiting after 10 s, and finished as soon as she deleted her long run. NOTES.md does let a single run wait its turn behind its designer's own sweeps, but here it's the colleagues who make it wait. A designer with nothing else running isn't held up, and nothing is lost.

### For the owner to decide
The first three have since been fixed, and the owner has kept the fourth as it is.
1. **README.md's own example, `HOSTS=lab.example.com`, doesn't start.** The server exits with "Session cookies would be sent unencrypted". That's the library's way of starting, so I don't count it as a bug, and its documentation says that a `HOST` that other machines can reach is refused too. It started with `STET_BEHIND_PROXY` set to `https`, `http` or `none`, as the message suggests, but README.md never mentions that setting. So serving a team takes a choice that isn't written down: a proxy with TLS, or passwords and sessions sent in the clear.
2. **Turns are measured in steps, and a step can take 20 times as long in one shape as in another.** A run of 20 nodes and 1,024 slots took 0.37 s alone, 1.2 s beside one colleague's sweep of 4 nodes and 4 slots, and 2.5 s beside one of 1 node and 1 slot. A like run took 0.29 s alone and 23 s beside 63 sweeps of that last shape, where an equal share of four cores would take about 5 s. The test of taking turns gives every slice the same time, so it can't show this.
3. **Typing the rate that the page shows, as the ceiling, can leave that design out.** Run 4 nodes, with 4 and 8 slots, windows 0-0, 0-3, 0-4 and 0-7, 100 frames and seeds 1..4. With a ceiling of 30, the best is 4 slots with 0-7, shown at 27.74% of busy slots. With 27.74 it goes, since its rate is 27.7435%, and the design that was behind is called best. NOTES.md compares the rate "as it's reported", which is true of the API and the file, but not of the page's rounding.
4. **The form, sent twice, makes two sweeps.** A double click on Run could do that. The designs are unaffected, but a run whose twin hasn't finished is simulated again, and both count toward the limit.

### What the claims permit
- No claim covers the queue of jobs, as README.md says, and the bug is there. The test with 63 colleagues gives the single run's designer nothing else to run.
