# Reviews

## 2027-01-07: an independent review
I read the spec, the code and the claims, and ran the built server on four cores. I tried:
- each limit's edges, odd ids, cursors and form fields, and a stranger and a colleague on each route that reads or deletes sweeps
- six configurations against a separate model with another generator, whose counts agreed to within chance
- 100,000 runs in 10 sweeps and in 100,000 sweeps, read while every worker was busy (at most 0.3 s a read)
- many callers at once on one idempotency key, one delete and the limit of 100,000 runs
- a kill and a shutdown while busy, leaving in the middle of a sweep, and taking the name of someone who had left
- up to 260 busy designers beside one single run

I saw no wrong count, lost result or leak. There was no browser, so I didn't see the page drawn.

### Bugs, worst first
1. **One designer can fill the server's memory and disk, past their limit.** Queue 40 long runs, and then submit and delete a sweep of eight, 20,000 times. A designer may keep 100,000 runs, so what they cost should have a bound. With 41 runs kept, the server grew from 16 MB to 82 MB in 30 s, still held 74 MB after a restart, and refused nothing.
2. **Signing up on the page gives the wrong reason.** A password of `x` or `password` should be called too short or too common, as `POST /join` does. The page said "The name or the password is wrong." A name that ends in a space got "bad_name".
3. **The form refuses a sweep that's within the limits.** Paste 10,000 seeds of ten digits. README.md allows 10,000 runs, and `POST /sweeps` takes these. The form got 413.
4. **Some of a form's refusals are raw JSON.** Press Run, Delete or Sign out after the session has ended. A browser should get the sign-in page, and it got `{"error":"bad_key",…}`. The 413 above was JSON too.
