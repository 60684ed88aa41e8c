# Reviews

## 2027-01-07, of 2a62358
One small bug. No lost data, wrong figure or panic was seen.

### Bug: an outsider can tell that a team exists and has 100 keys
- **Input.** Ann creates a team and 100 API keys for it. Bob, who has never been in it, sends `POST /teams/<its id>/keys` with `{"label": "x"}`.
- **Right answer.** 404 `not_found`, which he gets while it has 99 keys, and for a team that doesn't exist. A team's keys are for its owners alone to see (README.md, Routes), and a team answers an outsider as if it didn't exist (src/access.stet).
- **What it did.** 409 `too_many_keys`, "there are already as many keys as max_keys allows, so revoke one first". No key is made, and he needs the team's id, as a former member would have.

### For the owner to decide
README.md or NOTES.md allows each of these, but a user could be hurt.
1. **A cancel often leaves no `best`,** though the ticket says "so I can still get a `best`". Sweep cluster sizes 10 and 512 with probe intervals of 1,000 and 500 ms, for 24 hours with one crash, and cancel once the two small runs finish. Both settings are `meets`, and `best` is null. Cluster size changes slowest in a grid, so every setting is cut short if such a sweep is cancelled before its last size. This is NOTES.md's first open question.
2. **A few accounts can hold up everyone's sweeps.** Five new accounts made 100 teams, each with eight runs of 24 hours. Another team's quick run finished in 0.1 s, but its sweep of one run of one second was still queued when I stopped, 45 s later. SPEC.md's "quick check" is safe only as a single run.
3. **Cancelled runs hold up the team's next sweep.** With 2 workers, a sweep of one tiny run waited 18 s behind 20,000 cancelled runs.
4. **A removed owner keeps access through a key that they made.** It still listed sweeps and submitted a run.
5. **Any owner who knows my id can put me in their team,** without my consent.

### What was tried, on the built server
- **Figures.** 620 runs with generated faults, including at the first and last millisecond. Their counts, detection times and final views were worked out again from the script and the log by separate code, as were 400 rankings, with repeated sweeps and deadlines on the edge. All agreed.
- **Cancelling.** The ticket's sweeps C and F, with open streams. 25 sweeps were each cancelled by three callers at once, two thirds of them with a restart just before or after. Each answer stood, and finished runs and neighbouring runs matched an undisturbed copy.
- **Callers.** Outsiders, another team's key and cursor, a removed member's stream and retries, and six retries at once.
- **Odd input.** The extreme 64-bit seeds, loss rates of -0 and 5e-324, names with formulas and newlines, misspelt fields, and cursors past the end.
- **Limits.** 50,000 runs in a team, comparisons and a ranking of 40,000 rows (under 2 s each), 2,000 runs of 500 deaths each, a log of 17 million events, the log quota, and large runs in 150 MB of memory.
- **Stored data.** An upgrade from before detection times, killed while measuring, gave the same totals as new runs. The server refuses a table or journal that's cut short, and a folder that another server is using.
- **Not tried:** a full disk.

## 2027-01-07, of 22b4a13
A second review, of what the first didn't try. One bug. No lost data, wrong figure or panic was seen.

### Bug: when memory is short, a large sweep all but stops, though each of its runs fits
- **Input.** Start the server with `STET_MEMORY=320M` and the default 4 workers, and submit `hungry_sweep` from test/run.stet with seeds 1 to 200 in place of its four. That's 512 nodes, a probe interval of 200 ms, fanout 10, a timeout of 60,000 ms, 3 indirect probes and a loss rate of 0.3, for 20,000 ms, with nodes 0 to 299 paused from 0 to 20,000.
- **Right answer.** It finishes in a few minutes. README.md says that runs that don't fit wait for room, and with the same memory and `WORKERS=1` this sweep takes 135 s.
- **What it did.** After 15 minutes, when I stopped it, 22 runs had finished, and none in the last 4 minutes. The other 178 all showed `running`, and a core was busy. Its log had about 400 failed tries. With 40 seeds it took 221 s, against 25 s with one worker and 7 s with no limit on memory. With the test's four seeds it takes 9 s. No run failed, and another team's quick runs still took under 2 s.

### For the owner to decide
README.md or NOTES.md allows each of these, but a user could be hurt. The sweeps have 20 nodes, a probe interval of 1,000 ms, fanout 3, 3 indirect probes, seeds 1 to 5 and 600,000 ms.
1. **A setting that's far too slow can be `best`, if the node was already thought dead when it crashed.** Sweep timeouts of 2,000 and 60,000 ms with a loss rate of 0.2, pause node 9 from 100,000, and crash it at 300,000. Every death is detected in 0 ms, so the timeout of a minute is `best` for a deadline of 10,000. Without the pause it takes 63,053 ms, and is `too_slow`.
2. **A run that ends before the deadline can make a good setting `too_slow`.** Sweep timeouts of 2,000 and 15,000 ms with a loss rate of 0.2 and a crash at 590,000, as in README.md's first session, and rank with a deadline of 60,000. `best` is 2,000, with 281 false deaths, and nothing warns that only 10 s were watched. With another minute, `best` is 15,000, with none.
3. **On a full disk, an owner can't remove a member, who can still delete the team's results.** Another team's sweep filled the disk. Ann's removal of Bob got 507, and Bob then deleted her finished sweep. Demoting and leaving also got 507, though in one try all three worked 10 s later. Revoking a key works.

### What was tried, on the built server
- **A full disk,** imitated by having the server's writes fail beyond 500 MB. Submissions got 507, while reading, logging in, restarting, cancelling and deleting worked, and deleting freed the space. Given room again, a stalled sweep of 40 runs finished, and matched an undisturbed copy.
- **Clean restarts.** 12 SIGTERMs during a sweep, changing `WORKERS` between them, and with the data folder moved behind a link. It matched an undisturbed copy.
- **The largest log.** With 96 million events, views and narrowed searches take about 3 s each, even for the last second. 200 at once mostly got 503 or 504, and didn't hold up another team.
- **The largest results.** 40,000 runs, each with its own setting and 500 real deaths, were compared, downloaded and ranked in under 3 s, even with busy workers. Deleting 2,000 of them takes about a second.
- **The heaviest runs.** 512 nodes with a fanout and indirect probes of 511, and hundreds of nodes resuming at once, took up to 280 MB. One "quick" run of that width took 39 s.
- **Edges.** `MAX_RUN_EVENTS` at a log's length and one below. Four runs racing for a quota that holds three, or one, and just that many finished.
- **Callers.** Racing and look-alike sign-ups, a key on the routes for people, revoking another team's key, retries with the largest replies, and odd ids. A stream outlives its session's logout by up to 30 s, which is the library's way.
- **Not tried:** backups, `MORE_DATA`, and a clock that jumps.
