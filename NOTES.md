# Notes

## Rules that must always hold
1. Only a node itself raises its incarnation number, and that number never decreases.
2. Of two reports about a member, the higher incarnation wins. At equal incarnation, dead outranks suspect, and suspect outranks alive.
3. A suspicion at incarnation k is cleared only by an alive report whose incarnation is greater than k. A running node that hears that it's suspected sends such a report. No suspicion lasts through more than 2 × `cluster_size` − 3 probe intervals and 10 ms in which both nodes run and nothing between them is lost.
4. The same seed, parameters and fault script always give me the same event log.
5. Every node that's declared dead while its process was running is in my report as a false death.
6. However many other teams have longer runs or sweeps going, my quick run doesn't wait for one of those to end, and quick runs don't starve longer ones. A run that was accepted isn't lost. README.md says which runs are quick.
7. Nobody outside my team can see or change its runs.
8. A node learns only what a running node sent it, and nothing that's sent on a cut link or during a total loss arrives.
9. A finished run's script, report and log stay as they are until it's deleted, and every reply and sheet shows the counts of that report.
10. What happens in a team that isn't the run's never changes the answer to my retry, and no retry makes a second run. A retry sent to a team that I'm no longer in shows me nothing of that team, and does nothing.
11. A sheet shows a count of deaths only if some finished run stands behind it.
12. A setting is never `best` unless all of its runs finished, every real death in them was detected within my deadline, and one of those deaths had no head start.
13. Every detection time agrees with the run's own views, and no total leaves out an undetected death.
14. Once my cancel is answered, none of that sweep's runs starts, finishes or fails, even after a restart.
15. Cancelling never costs me a finished run's results, and never touches a run outside that sweep.
16. A setting is `too_slow` only if a run showed a death still undetected at my deadline.
17. Whenever a member could delete my results, I can remove them, except past this limit on a full disk. There, all teams' removals and demotions share about 1 MB of the store's reserve, and each rewrites its whole team. That's room for thousands in small teams, but only about 20 in a team of 1,000. After that they get 507 until space is freed, though deleting still works.
18. No limit that my team has reached changes an outsider's answer.
19. If each accepted run fits in memory alone, runs keep finishing, however many are waiting.

## Other rules
- A live node refutes once it's told, and nobody writes to a suspect specially. Hearing too late is a false death.
- A paused node is alive, so declaring it dead is a false death.
- A crash is the real death. It's missed unless every survivor, paused or not, sees it as dead at the end. If no node survives, every real death is missed.
- "Undetected" isn't "missed". Detection asks only the nodes that are running, and stands once it has happened. So a death can be either without being the other.
- A false death is counted once for each incarnation of a node, however many others come to believe it. It's "while paused" if the node was paused at the first declaration.
- A suspicion at a higher incarnation replaces an older one, and starts the timeout again.
- A node that was declared dead can rejoin by refuting that. Each interval a node picks one member at random, and pings it if it thinks it dead, so a split cluster heals.
- A message carries up to 32 changed reports. A node sends each one 3 times for each binary digit of `cluster_size`, counting messages that are lost. So a very wide fanout spreads it no further, which can't change without changing what seeds mean.
- A paused node keeps up to 256 messages, less one for each timer that's overdue by then. When it resumes, it reads them before its overdue timers fire. A refutation that arrives in the same millisecond as the timeout is in time.
- A loss or a cut link decides a message's fate as it's sent, so one that's already on its way still arrives.
- Losses that overlap each take their own share. A fault is refused if it names an unknown node, links a node to itself, doesn't end after it begins, or doesn't begin before the run ends. One that merely changes nothing, such as a pause after a crash, is accepted. A sweep with a repeated value is refused.
- The false-death rate is for each hour that a node hadn't crashed. Rates count only finished runs, and are null or blank when there's nothing to divide by.
- In comparison.csv, each sweep has `finished_runs`, `failed_runs`, `pending_runs`, which counts those queued or running, and `cancelled_runs`. They're numbers wherever it has runs in the row, and its deaths are blank until one has finished. Where it has no runs, all of its cells are blank. The JSON comparison has counts of 0 and null times until a run finishes, beside its runs of each status.
- A comparison matches rows by parameters alone, even if the sweeps differ in faults, seeds or duration.
- A ranking with an unknown sweep gets 404, even if another isn't measured yet. A repeated sweep counts toward its limit of 20.
- A ranking's item counts its cancelled runs in `totals.runs.cancelled`, so that I can see why it isn't `best`. They add to no other figure.
- A sweep didn't try a setting if all of its runs of that setting were cancelled. So a sweep that was cancelled whole leaves no setting that `meets` in a ranking with it.
- Runs that finished before detection was measured are measured from their logs after the upgrade, each team's newest first, with teams taking turns. One with no real death counts as measured at once. No stream says `changed` when a run is measured.
- A run whose log would pass a limit fails, with `too_many_events` or `over_quota`, and keeps no results. A sweep is `finished` once all of its runs have ended, even if some failed or were cancelled.
- A cancelled run's log stops counting toward the quota at once, and is removed in the background. A worker that has the run ends its turn first, and that work is dropped.
- Deleting, cancelling, removing someone, demoting an owner and leaving can use the store's reserve when memory is short, or once the disk is known to be full. Adding or promoting someone then gets 507, and so may a cancel or a change of role that changes nothing.
- Runs that an earlier release left waiting go on, as quick runs if they are.
- Once a run's detection times are saved, an earlier release won't start on the data unless it's told to drop them, as its log explains. This release then measures those runs again when it returns. One from before quick runs leaves unfinished runs waiting until then.
- After a restart, a run that was in progress begins again from its seed.
- Memory isn't set aside for quick runs.
- Short memory never fails a run. The run waits, and may begin again from its seed, showing `running` meanwhile. A run fails with `internal_error` only if the simulation itself has a bug.
- When a run is short of memory, the largest cluster among it and those that began after it gives way, newest first, but never the run that has been going longest. The shortage is first waited out for a quarter of the time that would be lost, up to a minute.
- A run that gave way begins again when one like it ends, or after a while, and its team's new runs of that size or more wait with it. One that doesn't fit alone, or has given way five times running, lets the rest of its line go first.
- A sweep's runs are listed and deleted only with the sweep.
- A team can have 50,000 single runs waiting, quick or not, and as many from sweeps. A deleted or cancelled run counts toward that until those ahead of it have started.
- Anyone may sign up, and turns go by team, so someone with many teams gets many turns.
- A key belongs to its team, and outlives its maker's membership.
- The service has no pages of its own, only the JSON and the event streams that a page needs.
- A member can create 20 teams. A team always has an owner, and can have 1,000 members, 100 keys and 50,000 runs. Accounts and teams can't be deleted.
- Joining a team needs no consent. An owner who knows my id can add me.
- A retry gets its first reply for as long as I'm in that team, even if my role has changed or I've been out in between. Otherwise it gets 404, except that a retry of leaving gets its 204 again, and one of creating the team gets 409 `already_done`.
- An `Idempotency-Key` is remembered for a day, after which the same request is a new one, and no retry under rule 10. A retry gets 409 `already_done` if the first reply wasn't kept: one with a new API key never is, and nor is one of over 2,000 bytes, as for a sweep with a long list of seeds, while memory is half full or the disk is nearly so.
