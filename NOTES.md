# Notes

## Open questions about the spec
- **What does a pin do when the ring comes round to it?** Here it never gets that far. A ring is a plain circular buffer that never pauses, and a link's speed is known, so a trigger is refused at once if any of its samples couldn't be sent in time. That is what "lacked room" means. Chips that step over their pinned cells would miss fewer collisions at the same depth, and aren't simulated.
- **Is a window the same for every channel?** Here each part of the detector has its own number of samples before and after the collision, since slow detectors need longer windows.
- **Which collisions count?** Only those that a trigger asks to keep. The fraction missed is the refused triggers out of all triggers.
- **Does a sample's size depend on its value?** Here it doesn't. There's no zero suppression, compression or header, so a channel is at fault because of its window and its link, and never because it's noisy.

## Rules that must always hold
1. An accepted event contains exactly its window from every channel, even when it overlaps another.
2. A trigger is accepted by all channels or by none.
3. Every refusal names a buffer that lacked room or had already overwritten the window.
4. A pinned sample is never overwritten before it has been sent.
5. A sample that several events share is sent only once.
6. Every collision is counted once, as kept or missed, and every depth is tried on the same collisions.
