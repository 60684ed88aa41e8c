# Notes

## Open questions
- **Is a paused process "running"?** Here it counts as alive, so declaring it dead is a false death. Those are also counted apart, so a team that reads it the other way can subtract them.
- **What is a real death?** The spec counts missed real deaths, but none of its faults kills a node. So a script can also have a `crash`, which is final.
- **When is a real death missed?** Here, unless every surviving node sees it as dead when the run ends. So a crash just before the end is missed.
- **Who may use the lab?** Anyone who can reach it may sign up and create teams, and each team gets its own turns.

## Rules that must always hold
1. Only a node itself raises its incarnation number, and that number never decreases.
2. Of two reports about a member, the higher incarnation wins. At equal incarnation, dead outranks suspect, and suspect outranks alive.
3. A suspicion at incarnation k is cleared only by an alive report whose incarnation is greater than k.
4. The same seed, parameters and fault script always give me the same event log.
5. Every node that's declared dead while its process was running is in my report as a false death.
6. Another team's large sweep doesn't block my quick check, and a run that was accepted isn't lost.
7. Nobody outside my team can see or change its runs.
