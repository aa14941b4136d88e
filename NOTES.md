# Notes

## Rules that must always hold
1. A frame survives only if its signal stays far enough above the noise and the summed interference for its whole length.
2. A radio never starts a new exchange during a reservation that it heard.
3. Each recommended threshold scored best among those actually tried. Where some radios are cut off from the rest, so that no signal at all passes, the links from them get the thresholds with which they did best. That may take more plans, which count as tried, and such a plan wins a tie, since its gain may be too small to show in the whole score. A radio that's no end of any link doesn't join radios that are otherwise cut off. Nor does a link over which no signal passes, which goes with its sender.
4. A backoff counter stands still while the air is busy, and goes on from where it stopped.
5. The running sum of interference is exactly what adding it up afresh would give, however long the run.
6. A packet is counted as delivered once at most, however often it's sent.
7. The same scenario, options and seed give the same report, on any number of cores, and with or without vector instructions.
8. A clean link is never told to reserve. It's clean if it loses no data when only fixed links reserve, and none when the links that did lose some also reserve as much as they can. With `--per-radio` that goes by radio: one is clean if none of its links loses data in either run. A fixed link is told nothing. If the two runs would have the same plan, it's counted once.
9. A scenario means the same, whichever line ends it has.
10. No plan changes a fixed radio's thresholds, and with `--per-radio` none gives two thresholds to any other radio.
11. Simulating the scenario that `recommend --scenario` prints, with the same time and seed, gives exactly the throughputs of the recommended plan.
12. No advice is below its radio's `lowest`, and the scenario that `recommend --scenario` prints is always accepted.
13. Advice that starves a link, or scores below the scenario's own thresholds, always comes with its warning, in the report or beside the printed scenario.

## Other rules
These are the ones that neither SPEC.md nor README.md gives.

### Scenarios
- A scenario is refused if it repeats a radio's name, a link, a setting or an option, or if a name holds `>` or a control character.
- It's also refused outside these ranges: coordinates within 1,000 km of zero, power -40 to 40 dBm, noise and hearing -110 to -30 dBm, exponent 1 to 10, a wall's loss 0 to 1,000 dB, and load 0.000001 to 10,000 Mbit/s.

### Signals
- Positions are rounded to millimeters, and radios less than a meter apart lose as much as at a meter.
- A path that touches the very end of a wall takes half of that wall's loss, so one through a joint or a corner loses the mean of its two walls. Mirroring or turning a floor plan changes no signal.

### Simulating
- The timing and rates are those of 802.11a, on one channel.
- The margins are 6, 8, 9, 11, 15, 18, 22 and 24 dB, from the slowest rate to the fastest. An RTS, a CTS and an ACK go at 6 Mbit/s. A frame that keeps its margin survives even if a weaker one began first.
- It takes a radio 4 us to notice that the air is busy, so a counter that runs out sooner still sends.
- A radio has heard a reservation if it decoded the frame that carried it, and data frames carry one too, for their ACK. It keeps the reservation to its end even if the request went unanswered, though 802.11 would let it drop that one. During a reservation between two other radios it doesn't answer an RTS, but still acknowledges data.
- After a frame that it hears but can't decode, a radio waits 60 us longer.
- Every packet waits for a backoff of 0 to 15 slots, even on clear air. The range doubles with each failure, and a packet is given up after seven tries.
- Queues have no limit, and a radio's links take turns, a packet each.
- A packet is delivered when its data first arrives, even if the ACK is lost. It's dropped only if it never arrived. A frame that's still on the air when time runs out isn't counted.

### Pairs
- Two senders are hidden if at least one can't hear the other, and one alone can ruin the other's data. Harm that comes from a CTS or an ACK isn't listed.
- Two links are needlessly silenced if a sender hears either end of the other link, and yet each link's data and ACK would survive whichever end of the other was sending.
- The sender of a link that's out of range can be hidden from others.

### The search
- It always tries each link's own threshold, and plans with never, 0, 128, 256, 512, 1024 or 2048 on every link, as far as rules 8, 10 and 12 allow. With `--per-radio`, a radio's own threshold is its first link's, whether that's given, inherited or the default.
- Never is tried first. Of plans that tie, the first wins, unless rule 3 says otherwise.
- Links that silence or disturb one another, directly or through others, form a group. The search also tries the plan that gives each group the thresholds with which it did best.
- In a small network, it ends by trying every change of one threshold until none is better. Whether it's small goes by its links, even with `--per-radio`: those whose thresholds can vary have at most 64 changes in all that their radios accept.
