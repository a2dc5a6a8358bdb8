# Notes

## Open questions about the spec
None.

## Rules that must always hold
1. An accepted event contains exactly its window from every channel, even when it overlaps another.
2. A trigger is accepted by all channels or by none.
3. Every refusal names a buffer that lacked room or had already overwritten the window.
4. A pinned sample is never overwritten before it has been sent.
5. A sample that several events share is sent only once.
6. Every collision is counted once, as kept or missed, and every depth is tried on the same collisions.
7. Whether a sample is a hit depends only on the seed, its channel, its tick and that channel's occupancy. All depths, commands and overlapping events agree on it, and raising an occupancy never removes a hit.
8. A trigger is accepted exactly when every link can deliver it, and its event then holds exactly its window's hits, each sent once.
9. With `--misses N`, no depth is reported with fewer than N misses, unless the triggers ran out.
10. Stopping never changes a verdict or an event that came before it.
11. A depth gets each warning exactly when its rule in README.md says so, with or without `--timing-only`. A warning never changes standard output or the exit code.

## Other rules
- In each tick, the channels record, then triggers are decided, and then the links send. So a sample of tick t has to be gone by the end of tick t + depth - 1.
- A ring is a plain circular buffer that always records, and never steps over a pinned cell. So a trigger is refused at once if any of its samples couldn't be sent in time, which is what "lacked room" means. Even a lone trigger can be: the example's endcap needs a depth of 184, where 104 would hold its window.
- Only the collisions that a trigger asks to keep are counted. The fraction missed is the refused triggers out of all triggers.
- A link sends triggers in the order they were accepted, and each one's oldest tick first, from its lowest channel up. So a link's highest channels are the first to lack room. An idle link saves nothing up.
- An empty sample is pinned like a hit, and leaves as soon as everything ahead of it has left. So it can be late, and its channel can be at fault.
- A channel's hits go by its name, such as `tracker/3/16`. Changing the rest of the detector doesn't move them, but renaming its part does. The seed doesn't change a hit's value.
- A window with an overwritten sample is refused, even if that sample was already sent for another event.
- A part that has overwritten a window is counted under `overwritten` alone, even if it also lacked room.
- A trace names the first part that's at fault, its lowest link at fault, and that link's lowest channel at fault. Where a suppressed part lacks room, the sample is that channel's earliest that would be late.
- A sweep counts every row that's at fault. A suppressed part has one row for all its overwritten windows, and one for each link that lacked room. Any other part has a single row.
- A sweep lists first the row that was at fault most often, for either cause. Ties are in the detector's order, with a part's own row before its links'.
- `noisiest` and `hits` count the whole window of each trigger that the link lacked room for, even the samples that it shares with another. A tie goes to the lowest channel. Both are blank if there were no hits.
- A sweep's percentages have four decimal places, and more in a run of over a million collisions, so that a single miss always shows.
- A decision that comes before the last sample of any part's window is bad input, and not a refusal.
- Triggers are handled in the order of their decisions, and ties in the order of the file, or of the collisions if they're random. A file may repeat a collision, which then makes two events.
- `--misses N` takes 1 to 10^9, and counts misses of either cause. A run stops with the trigger that gives it enough, even if others are decided in the same tick, and the events that it has accepted are still delivered whole. Its standard output is just what a run of the triggers that it handled would print.
- A sweep stops when its last depth has enough, since all its depths are tried on the same collisions (rule 6). So the others can show more than N misses, and a depth that never gets N takes them all to the last trigger.
- A run that stops has handled the first triggers of the whole run, in the order of their decisions. With jitter, those needn't be its first collisions, so giving their number as `--collisions` can make a different run.
- Warnings are in the order of the depths, and a depth that's given twice is warned of twice. They follow the whole output, so a run whose output is lost or cut off gives none.
- A trigger file is checked to its end, even if the run stops before that.
- A detector, trigger or occupancy file is UTF-8. Its lines end in LF, CR LF or a bare CR, and a # starts a comment that ends with its line.
- An occupancy file's numbers are plain digits, with no sign, and a decimal point needs a digit on each side. A range can't run backward. A file with no lines is bad input, and so is one that leaves out a channel of a part that it names.
- `--seed` is allowed beside `--triggers` only with `--occupancy`.
- At most one random collision falls in a tick.
- A run starts with idle links and rings that have long been recording, so a window can begin before tick 0.
- A sample has 1 to 16 bits. To keep the arithmetic within 64 bits, a detector has at most a million channels, a link sends at most 10^9 bits a tick, and a depth, a latency, a jitter or either side of a window is at most 10^8 ticks. A file's ticks go up to 10^18, and a random run has at most 10^9 collisions, at a spacing of up to 10^7.
