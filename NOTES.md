# Notes

## Open questions
- SPEC.md names no radio standard. The timing and rates are those of 802.11a, on one channel.
- SPEC.md doesn't say what a threshold's score is. Links affect one another, so a whole plan, with a threshold for every link, gets one score. It favors fair shares over the largest total, which a plan could reach by starving a link.
- 802.11 lets a bystander drop a reservation whose request went unanswered. SPEC.md says "never", so here it's kept to its end. That makes reserving look a little worse in a crowd than it would on radios that drop them.

## Rules that must always hold
1. A frame survives only if its signal stays far enough above the noise and the summed interference for its whole length.
2. A radio never starts a new exchange during a reservation that it heard.
3. Each recommended threshold scored best among those actually tried.
4. A backoff counter stands still while the air is busy, and goes on from where it stopped.
5. The running sum of interference is exactly what adding it up afresh would give, however long the run.
6. A packet is counted as delivered once at most, however often it's sent.
7. The same scenario, options and seed give the same report, on any number of cores.
