# Reviews

## 2027-01-07, of 2a62358
One small bug. No lost data, wrong figure or panic was seen.

### Bug: an outsider can tell that a team exists and has 100 keys
- **Input.** Ann creates a team and 100 API keys for it. Bob, who has never been in it, sends `POST /teams/<its id>/keys` with `{"label": "x"}`.
- **Right answer.** 404 `not_found`, which he gets while it has 99 keys, and for a team that doesn't exist. A team's keys are for its owners alone to see (README.md, Routes), and a team answers an outsider as if it didn't exist (src/access.stet).
- **What it did.** 409 `too_many_keys`, "there are already as many keys as max_keys allows, so revoke one first". No key is made, and he needs the team's id, as a former member would have.

### For the owner to decide
README.md or NOTES.md allows each of these, but a user could be hurt.
1. **A cancel often leaves no `best`,** though the ticket says "so I can still get a `best`". Sweep cluster sizes 10 and 512 with probe intervals of 1,000 and 500 ms, for 24 hours with one crash, and cancel once the two small runs finish. Both settings are `meets`, and `best` is null. Cluster size changes slowest in a grid, so every setting is cut short if such a sweep is cancelled before its last size. This is NOTES.md's first open question.
2. **A few accounts can hold up everyone's sweeps.** Five new accounts made 100 teams, each with eight runs of 24 hours. Another team's quick run finished in 0.1 s, but its sweep of one run of one second was still queued when I stopped, 45 s later. SPEC.md's "quick check" is safe only as a single run.
3. **Cancelled runs hold up the team's next sweep.** With 2 workers, a sweep of one tiny run waited 18 s behind 20,000 cancelled runs.
4. **A removed owner keeps access through a key that they made.** It still listed sweeps and submitted a run.
5. **Any owner who knows my id can put me in their team,** without my consent.

### What was tried, on the built server
- **Figures.** 620 runs with generated faults, including at the first and last millisecond. Their counts, detection times and final views were worked out again from the script and the log by separate code, as were 400 rankings, with repeated sweeps and deadlines on the edge. All agreed.
- **Cancelling.** The ticket's sweeps C and F, with open streams. 25 sweeps were each cancelled by three callers at once, two thirds of them with a restart just before or after. Each answer stood, and finished runs and neighbouring runs matched an undisturbed copy.
- **Callers.** Outsiders, another team's key and cursor, a removed member's stream and retries, and six retries at once.
- **Odd input.** The extreme 64-bit seeds, loss rates of -0 and 5e-324, names with formulas and newlines, misspelt fields, and cursors past the end.
- **Limits.** 50,000 runs in a team, comparisons and a ranking of 40,000 rows (under 2 s each), 2,000 runs of 500 deaths each, a log of 17 million events, the log quota, and large runs in 150 MB of memory.
- **Stored data.** An upgrade from before detection times, killed while measuring, gave the same totals as new runs. The server refuses a table or journal that's cut short, and a folder that another server is using.
- **Not tried:** a full disk.
