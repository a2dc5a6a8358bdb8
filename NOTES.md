# Notes

## Open questions about the spec
None.

## Rules that must always hold
1. A trigger is accepted by all channels or by none, and is accepted exactly when every link can deliver it.
2. An accepted event contains exactly its window from every channel, even when it overlaps another. From a suppressed channel, that's exactly its window's hits.
3. Every refusal names a buffer that lacked room or had already overwritten the window.
4. A pinned sample is never overwritten before it has been sent. It's sent only once, even if several events share it, and so is a hit.
5. Every collision is counted once, as kept or missed, and every depth is tried on the same collisions.
6. Whether a sample is a hit depends only on the seed, its channel, its tick and that channel's occupancy. All depths, commands and overlapping events agree on it, and raising an occupancy never removes a hit.
7. With `--misses N`, no depth is reported with fewer than N misses, unless the triggers ran out.
8. Stopping never changes a verdict or an event that came before it, so the events that were accepted are still delivered whole.
9. A depth gets each warning exactly when its rule in README.md says so, with or without `--timing-only`. A warning never changes standard output or the exit code.

## Other rules
### Rings and links
- In each tick, the channels record, then triggers are decided, and then the links send. So a sample of tick t has to be gone by the end of tick t + depth - 1.
- The rings have long been recording when a run starts, so a window can begin before tick 0.
- Even a lone trigger can lack room: the example's endcap needs a depth of 184, where 104 would hold its window.
- A window with an overwritten sample is refused, even if that sample was already sent for another event.
- A link sends triggers in the order they were accepted, and each one's oldest tick first, from its lowest channel up. So a link's highest channels are the first to lack room. An idle link saves nothing up.
- An empty sample is pinned like a hit, and leaves as soon as everything ahead of it has left. So it can be late, and its channel can be at fault.
- A channel's hits go by its name, such as `tracker/3/16`. Changing the rest of the detector doesn't move them, but renaming its part does. The seed doesn't change a hit's value.

### Triggers and stopping
- At most one random collision falls in a tick. A file may repeat a collision, which then makes two events.
- Triggers are handled in the order of their decisions, and ties in the order of the file, or of the collisions if they're random.
- `--misses` counts misses of either cause, and a run that has enough stops even if other triggers are decided in the same tick.
- A run that stops has handled the first triggers of the whole run, and its standard output is just what a run of those would print. With jitter, they needn't be its first collisions, so giving their number as `--collisions` can make a different run.

### What's printed
- A trace names the first part that's at fault, its lowest link at fault, and that link's lowest channel at fault.
- A part that has overwritten a window is counted under `overwritten` alone, even if it also lacked room.
- Besides its links' rows, a suppressed part has one row in a sweep for all its overwritten windows. Any other part has a single row.
- A sweep lists first the row that was at fault most often, for either cause. Ties are in the detector's order, with a part's own row before its links'.
- `noisiest` and `hits` count each window whole, even the samples that it shares with another. A tie goes to the lowest channel. Both are blank if there were no hits.
- A sweep's percentages have four decimal places, and more in a run of over a million collisions, so that a single miss always shows.
- Warnings are in the order of the depths, and a depth that's given twice is warned of twice. They follow the whole output, so a run whose output is lost or cut off gives none.

### Input
- A detector, trigger or occupancy file is UTF-8. Its lines end in LF, CR LF or a bare CR, and a # starts a comment that ends with its line.
- A decision that comes before the last sample of any part's window is bad input, and not a refusal.
- A trigger file is checked to its end, even if the run stops before that.
- An occupancy file's numbers are plain digits, with no sign, and a decimal point needs a digit on each side. A range can't run backward, and a file with no lines is bad input.
- A sample has 1 to 16 bits, and `--misses` takes 1 to 10^9. To keep the arithmetic within 64 bits, a detector has at most a million channels, a link sends at most 10^9 bits a tick, and a depth, a latency, a jitter or either side of a window is at most 10^8 ticks. A file's ticks go up to 10^18, and a random run has at most 10^9 collisions, at a spacing of up to 10^7.
