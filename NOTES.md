# Notes

## Open questions about the spec
- **What does a pin do when the ring comes round to it?** Here it never gets that far. A ring is a plain circular buffer that never pauses, and a link's speed is known, so a trigger is refused at once if any of its samples couldn't be sent in time. That is what "lacked room" means. So even a lone trigger can be refused: the example's endcap, with a 16-tick window decided 100 ticks after its collision, needs a depth of 184, where 104 would hold the window. Chips that step over their pinned cells would miss fewer collisions at the same depth, and aren't simulated.
- **Is a window the same for every channel?** Here each part of the detector has its own number of samples before and after the collision, since slow detectors need longer windows.
- **Which collisions count?** Only those that a trigger asks to keep. The fraction missed is the refused triggers out of all triggers.
- **Does a sample's size depend on its value?** Here it doesn't. There's no zero suppression, compression or header, so a channel is at fault because of its window and its link, and never because it's noisy.
- **Must the rings record samples that no trigger wants?** Here they do, for up to one turn before each trigger, so that a late link would really find its sample overwritten. That takes minutes when rings are deep and triggers are rare. Making a sample only when it's read would take seconds, but the rings would then store nothing.

## Rules that must always hold
1. An accepted event contains exactly its window from every channel, even when it overlaps another.
2. A trigger is accepted by all channels or by none.
3. Every refusal names a buffer that lacked room or had already overwritten the window.
4. A pinned sample is never overwritten before it has been sent.
5. A sample that several events share is sent only once.
6. Every collision is counted once, as kept or missed, and every depth is tried on the same collisions.

## Other rules
- In each tick, the channels record, then triggers are decided, and then the links send. So a sample of tick t has to be gone by the end of tick t + depth - 1.
- A link sends triggers in the order they were accepted, and each one's oldest tick first, from its lowest channel up. So a link's highest channels are the first to lack room. An idle link saves nothing up.
- A window with an overwritten sample is refused, even if that sample was already sent for another event.
- A part that has overwritten a window is counted under `overwritten` alone, even if it also lacked room.
- A trace names link 0 of the first part that's at fault, since a part's links all behave alike, and the lowest channel that's at fault. A sweep counts every part that's at fault.
- A sweep lists first the part that was at fault most often, for either cause. Ties are in the detector's order.
- A sweep's percentages have four decimal places, and more in a run of over a million collisions, so that a single miss always shows.
- A decision that comes before the last sample of any part's window is bad input, and not a refusal.
- Triggers are handled in the order of their decisions, and ties in the order of the file, or of the collisions if they're random. A file may repeat a collision, which then makes two events.
- A detector or trigger file is UTF-8. Its lines end in LF, CR LF or a bare CR, and a # starts a comment that ends with its line.
- At most one random collision falls in a tick.
- A run starts with idle links and rings that have long been recording, so a window can begin before tick 0.
- A sample has 1 to 16 bits. To keep the arithmetic within 64 bits, a detector has at most a million channels, a link sends at most 10^9 bits a tick, and a depth, a latency, a jitter or either side of a window is at most 10^8 ticks. A file's ticks go up to 10^18, and a random run has at most 10^9 collisions, at a spacing of up to 10^7.
