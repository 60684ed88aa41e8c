# Notes

## Rules that must always hold
1. Only a node itself raises its incarnation number, and that number never decreases.
2. Of two reports about a member, the higher incarnation wins. At equal incarnation, dead outranks suspect, and suspect outranks alive.
3. A suspicion at incarnation k is cleared only by an alive report whose incarnation is greater than k. A running node that hears that it's suspected sends such a report. No suspicion lasts through more than 2 × `cluster_size` − 3 probe intervals and 10 ms in which both nodes run and nothing between them is lost.
4. The same seed, parameters and fault script always give me the same event log.
5. Every node that's declared dead while its process was running is in my report as a false death.
6. However many other teams have longer runs or sweeps going, my quick run doesn't wait for one of those to end, and quick runs don't starve longer ones. A run that was accepted isn't lost. README.md says which runs are quick.
7. Nobody outside my team can see or change its runs.
8. A node learns only what a running node sent it, and nothing that's sent on a cut link or during a total loss arrives.
9. A finished run's script, report and log stay as they are until it's deleted, and every reply and sheet shows the counts of that report.
10. What happens in a team that isn't the run's never changes the answer to my retry, and no retry makes a second run. A retry sent to a team that I'm no longer in shows me nothing of that team, and does nothing.
11. A sheet shows a count of deaths only if some finished run stands behind it.
12. A setting is never `best` unless all of its runs finished, every real death in them was detected within my deadline, and one of those deaths had no head start.
13. Every detection time agrees with the run's own views, and no total leaves out an undetected death.
14. Once my cancel is answered, none of that sweep's runs starts, finishes or fails, even after a restart.
15. Cancelling never costs me a finished run's results, and never touches a run outside that sweep.
16. A setting is `too_slow` only if a run showed a death still undetected at my deadline.
17. Whenever a member could delete my results, I can remove them, except past this limit on a full disk. There, all teams' removals and demotions share about 1 MB of the store's reserve, and each rewrites its whole team. That's room for thousands in small teams, but only about 20 in a team of 1,000. After that they get 507 until space is freed, though deleting still works.
18. No limit that my team has reached changes an outsider's answer.
19. If each accepted run fits in memory alone, runs keep finishing, however many are waiting.

## Other rules
### The simulation
- Nobody writes to a suspect specially, so a live node may hear too late, which is a false death. A refutation that arrives in the same millisecond as the timeout is in time.
- A suspicion at a higher incarnation starts the timeout again.
- Each interval a node picks one member at random, and pings it if it thinks it dead. So a node that was declared dead can rejoin, and a split cluster heals.
- A message carries up to 32 changed reports. A node sends each one 3 times for each binary digit of `cluster_size`, counting messages that are lost, which makes 15 with 20 nodes. A wider fanout spreads it no further, and that can't change without changing what seeds mean.
- A paused node keeps up to 256 messages, less one for each timer that's overdue by then. When it resumes, it reads them before its overdue timers fire.
- A loss or a cut link decides a message's fate as it's sent, so one that's already on its way still arrives. Losses that overlap each take their own share.
- A fault is refused if it names an unknown node, links a node to itself, doesn't end after it begins, or doesn't begin before the run ends. One that merely changes nothing, such as a pause after a crash, is accepted.

### Counts, comparisons and rankings
- A false death is counted once for each incarnation of a node, however many others come to believe it. A paused node is alive, so declaring it dead is one.
- A real death can be missed or undetected without being the other. Missing it goes by every survivor, paused or not, while detection asks only the running nodes, and stands once it has happened.
- The false-death rate is for each hour that a node hadn't crashed. Rates count only finished runs, and are null or blank when there's nothing to divide by.
- A comparison matches rows by parameters alone, even if the sweeps differ in faults, seeds or duration.
- In comparison.csv, each sweep has `finished_runs`, `failed_runs`, `pending_runs`, which counts those queued or running, and `cancelled_runs`. They're numbers wherever it has runs in the row, and all of its cells are blank where it has none. Until a run finishes, the JSON has counts of 0 and null times beside its runs of each status, where the sheet has blanks (rule 11).
- A ranking counts a repeated sweep's runs once, but each mention counts toward its limit of 20.
- A death with a head start can still be late. A slight lead can pass unnoticed: if the node was suspected before it crashed, but its first detection still took the whole timeout, it counts as having had none.

### Runs and sweeps
- A sweep with a repeated value is refused. Its runs are listed and deleted only with it. It's `finished` once they have all ended, even if some failed or were cancelled.
- A run whose log would pass a limit fails with `too_many_events` or `over_quota`, and keeps no results. It fails with `internal_error` only if the simulation itself has a bug.
- After a restart, a run that was in progress begins again from its seed.
- **Cancelled runs** stay in their sweep's list and sheet, and have their own count wherever runs are counted by status, but add to no other figure. Asking for their results gets 409 `run_cancelled`. Their logs stop counting toward the quota at once, and are removed in the background. A turn that's under way ends first, and its work is dropped. Verdicts and a ranking's order pass over them: a sweep didn't try a setting if all of its runs of it were cancelled, and a setting that no sweep tried has no item. So a sweep that was cancelled whole leaves no setting that `meets` in a ranking with it. Cancelling again changes nothing.
- A team can have 50,000 single runs waiting, quick or not, and as many from sweeps, and then gets 409 `queue_full`. A deleted or cancelled run keeps its place in line until those ahead of it have started. The team's next sweep starts once those have left, which takes a second or two for 2,000.
- **Short memory** never fails a run. The largest cluster among the run that's short and those that began after it gives way, newest first, but never the run that has been going longest. The shortage is first waited out for a quarter of the time that would be lost, up to a minute. A run that gave way still shows `running`, and begins again from its seed when one like it ends, or after a while. Its team's new runs of that size or more wait with it. One that doesn't fit alone, or has given way five times running, lets the rest of its line go first.

### Teams and requests
- The service has no pages of its own, only the JSON and the event streams that a page needs.
- Anyone may sign up and create 20 teams, each of which gets its own turns. A team always has an owner, and can have 1,000 members, 100 keys and 50,000 runs. Accounts and teams can't be deleted.
- Joining a team needs no consent. An owner who knows my id can add me.
- Deleting, cancelling, removing someone, demoting an owner and leaving can use the store's reserve when memory is short, or once the disk is known to be full. Adding or promoting someone then gets 507, and so may a cancel or a change of role that changes nothing.
- **A retry** repeats a request's `Idempotency-Key` within a day, after which the same request is a new one. It gets its first reply for as long as I'm in that team, even if my role has changed or I've been out in between. Otherwise it gets 404, except that a retry of leaving gets its 204 again, and one of creating the team gets 409 `already_done`. It also gets that 409 if the first reply wasn't kept. One with a new API key never is, and nor is one of over 2,000 bytes while memory is half full or the disk is nearly so.

### Earlier releases
- **After an upgrade,** runs that were left waiting go on, as quick runs if they are. Runs that finished without detection times are measured from their logs in the background, at about 20 million events a second. Teams take turns, each with its newest first, and no stream says `changed`. One with no real death counts as measured at once. Until a run is measured, totals with it have null for their three detection figures, and its detection and any ranking with it get 409 `not_measured`, though a ranking with an unknown sweep still gets 404.
- **Going back** to a release from before cancelling doesn't work while any cancelled run is stored. One from before detection times won't start once any are saved, unless it's told to drop them, as its log explains. One from before quick runs leaves unfinished runs waiting. When this release returns, it measures or finishes those runs.
