# Notes

## Open questions
- **Must a live node always refute before its timeout?** It can't if it isn't told, and those are the false deaths that the lab counts. Nobody writes to a suspect specially, so with a short timeout even a node that can be reached may hear too late. Rule 3 gives the time that's always enough.
- **Is a paused process "running"?** Here it counts as alive, so declaring it dead is a false death. Those are also counted apart, by the first declaration. So subtracting them can drop a node that others went on to declare dead after it resumed, which only the log shows.
- **What is a real death?** The spec counts missed real deaths, but none of its faults kills a node. So a script can also have a `crash`, which is final.
- **When is a real death missed?** Here, unless every surviving node sees it as dead when the run ends. So a crash just before the end is missed, and so is every crash during a pause that lasts to the end.
- **Who may use the lab?** Anyone who can reach it may sign up and create teams, and each team gets its own turns. So someone with many teams gets many turns. Memory isn't shared out, so one team's large runs can make another's begin again. Closing sign-up, or a limit for each account, would bound both.
- **Should a removed owner's keys stop working?** Here a key belongs to the team, so that rigs outlive their makers. So whoever kept a copy can still read and submit runs until it's revoked. The list of keys shows who made each.
- **Should a wide fanout reach more peers?** Each copy of a report counts toward its limit, so with 100 nodes a fanout of 99 spreads it about as far as one of 20. Counting a round as one send would change what every seed means.
- **Who draws the run pages?** This is a JSON service with no pages of its own. It has the event streams that a page needs.

## Rules that must always hold
1. Only a node itself raises its incarnation number, and that number never decreases.
2. Of two reports about a member, the higher incarnation wins. At equal incarnation, dead outranks suspect, and suspect outranks alive.
3. A suspicion at incarnation k is cleared only by an alive report whose incarnation is greater than k. A running node that hears that it's suspected sends such a report. No suspicion lasts through more than 2 × `cluster_size` − 3 probe intervals and 10 ms in which both nodes run and nothing between them is lost.
4. The same seed, parameters and fault script always give me the same event log.
5. Every node that's declared dead while its process was running is in my report as a false death.
6. However many other teams have longer runs or sweeps going, my quick run doesn't wait for one of those to end, and quick runs don't starve longer ones. A run that was accepted isn't lost. README.md says which runs are quick.
7. Nobody outside my team can see or change its runs.
8. A node learns only what a running node sent it, and nothing that's sent on a cut link or during a total loss arrives.
9. A finished run's script, report and log stay as they are until it's deleted, and every reply and sheet shows the counts of that report.
10. What happens in a team that isn't the run's never changes the answer to my retry, and no retry makes a second run. A retry sent to a team that I'm no longer in shows me nothing of that team, and does nothing.
11. A sheet shows a count of deaths only if some finished run stands behind it.

## Other rules
- A false death is counted once for each incarnation of a node, however many others come to believe it. It's "while paused" if the node was paused at the first declaration.
- A suspicion at a higher incarnation replaces an older one, and starts the timeout again.
- A node that was declared dead can rejoin by refuting that. Each interval a node picks one member at random, and pings it if it thinks it dead, so a split cluster heals.
- A message carries up to 32 changed reports. A node sends each one 3 times for each binary digit of `cluster_size`, counting messages that are lost.
- A paused node keeps up to 256 messages, less one for each timer that's overdue by then. When it resumes, it reads them before its overdue timers fire. A refutation that arrives in the same millisecond as the timeout is in time.
- A paused node counts as a survivor. If no node survives, every real death is missed.
- A loss or a cut link decides a message's fate as it's sent, so one that's already on its way still arrives.
- Losses that overlap each take their own share. A fault is refused if it names an unknown node, links a node to itself, doesn't end after it begins, or doesn't begin before the run ends. One that merely changes nothing, such as a pause after a crash, is accepted. A sweep with a repeated value is refused.
- The false-death rate is for each hour that a node hadn't crashed. Rates count only finished runs, and are null or blank when there's nothing to divide by.
- In comparison.csv, each sweep has `finished_runs`, `failed_runs` and `pending_runs`, which counts those queued or running. They're numbers wherever it has runs in the row, and its deaths are blank until one has finished. Where it has no runs, all of its cells are blank. The JSON comparison has counts of 0 until a run finishes, beside its runs of each status.
- A comparison matches rows by parameters alone, even if the sweeps differ in faults, seeds or duration.
- A run whose log would pass a limit fails, with `too_many_events` or `over_quota`, and keeps no results. A sweep is `finished` once all of its runs have ended, even if some failed.
- Runs that an earlier release left waiting go on, as quick runs if they are. Going back to that release leaves unfinished runs waiting until this one returns.
- After a restart, a run that was in progress begins again from its seed.
- Short memory never fails a run. The run waits, and may begin again from its seed, showing `running` meanwhile. A run fails with `internal_error` only if the simulation itself has a bug.
- A sweep's runs are listed and deleted only with the sweep.
- A team can have 50,000 single runs waiting, quick or not, and as many from sweeps. A deleted run counts toward that until those ahead of it have started.
- A member can create 20 teams. A team always has an owner, and can have 1,000 members, 100 keys and 50,000 runs. Accounts and teams can't be deleted.
- Joining a team needs no consent. An owner who knows my id can add me.
- A retry gets its first reply for as long as I'm in that team, even if my role has changed or I've been out in between. Otherwise it gets 404, except that a retry of leaving gets its 204 again, and one of creating the team gets 409 `already_done`.
- An `Idempotency-Key` is remembered for a day, after which the same request is a new one. A retry gets 409 `already_done` if the first reply wasn't kept: one with a new API key never is, and nor is one of over 2,000 bytes, as for a sweep with hundreds of seeds, while memory is half full or the disk is nearly so.
