# Reviews

## 2027-01-07, at 32bd1b4
**No bug found.**

### What I tried
- 6,000 small random cases through all three commands, against a separate model that queues one sample at a time. They mixed suppressed and plain parts, overlapping, repeated and tied triggers, several depths, `--misses`, and ticks near 0 and 10^18. Every verdict, event and count agreed. The model copied the hashes for hits and sample values, so it doesn't judge those.
- 279 stops around the 4,096th, the 8,192nd and the last trigger, with jitters of up to a million. Each trace was the start of the whole run's, and each sweep equalled one of a file of just the triggers handled.
- Odd numbers for `--misses`, `--spacing` and occupancies. Files that were empty, cut short, not UTF-8, or had a BOM or mixed line ends. A trace piped back in, a pipe that stalled for 100 s at either end, and a full or closed output.
- A million links, a million channels on a link, 200,000 parts, windows of 10^8 ticks, 301 depths at once, and a file of 40 million triggers. Each took under 6 s. I didn't run 10^9 collisions to the end.

### For the owner to decide
These follow the ticket, README.md or NOTES.md, so they aren't bugs. The worst is first.

1. **`--misses` can stop while a run is still starting up, and then gives far too low a fraction, with no warning.** README.md suggests that N misses are enough to trust it. Should a run warm up first, or README.md warn of this? Both cases below use `--timing-only --collisions 1000000`.
   - Links start idle, so deep rings miss nothing until they've filled. `sweep 32768 --spacing 50` gives 42.7%, but **8.4%** with `--misses 100`, and 41.5% with `--misses 10000`.
   - With a long jitter, the first triggers decided are mostly the quick ones. `sweep 100000 --jitter 200000` gives 50.1%, but **30.2%** with `--misses 100`, which stops after 331 collisions. `--collisions 331` gives 48.9%, which is more than the "slightly different run" of NOTES.md.
2. **One depth that's short of misses takes away the whole saving.** `sweep 256 --collisions 2000000 --misses 100` takes 0.05 s. With 512 added, I stopped it after 100 s with nothing printed, since it moves the samples of all two million collisions at both depths. `--timing-only` takes 0.13 s. Is that a fair price for trying every depth on the same collisions?
3. **`events --misses` doesn't show that the triggers ran out.** `events 208 --collisions 3 --misses 5` has only two misses, and exits with 0 like any other. It takes a second command to tell.
4. **A full sweep of deep rings is slow, and its memory isn't checked first.** `sweep 32768 --spacing 40000` took 24 s, against under 0.01 s with `--timing-only`. `sweep 100000000 --collisions 1` ended with exit code 102 and a stack trace that doesn't name the depth as the cause.
