# Reviews

## 2027-01-07, at 32bd1b4
**No bug found.**

### What I tried
- 6,000 small random cases through all three commands, against a separate model that queues one sample at a time. They mixed suppressed and plain parts, overlapping, repeated and tied triggers, several depths, `--misses`, and ticks near 0 and 10^18. Every verdict, event and count agreed. The model copied the hashes for hits and sample values, so it doesn't judge those.
- 279 stops around the 4,096th, the 8,192nd and the last trigger, with jitters of up to a million. Each trace was the start of the whole run's, and each sweep equalled one of a file of just the triggers handled.
- Odd numbers for `--misses`, `--spacing` and occupancies. Files that were empty, cut short, not UTF-8, or had a BOM or mixed line ends. A trace piped back in, a pipe that stalled for 100 s at either end, and a full or closed output.
- A million links, a million channels on a link, 200,000 parts, windows of 10^8 ticks, 301 depths at once, and a file of 40 million triggers. Each took under 6 s. I didn't run 10^9 collisions to the end.

### For the owner to decide
These follow the ticket, README.md or NOTES.md, so they aren't bugs. The worst is first.

1. **`--misses` can stop while a run is still starting up, and then gives far too low a fraction, with no warning.** README.md suggests that N misses are enough to trust it. Should a run warm up first, or README.md warn of this? Both cases below use `--timing-only --collisions 1000000`.
   - Links start idle, so deep rings miss nothing until they've filled. `sweep 32768 --spacing 50` gives 42.7%, but **8.4%** with `--misses 100`, and 41.5% with `--misses 10000`.
   - With a long jitter, the first triggers decided are mostly the quick ones. `sweep 100000 --jitter 200000` gives 50.1%, but **30.2%** with `--misses 100`, which stops after 331 collisions. `--collisions 331` gives 48.9%, which is more than the "slightly different run" of NOTES.md.
2. **One depth that's short of misses takes away the whole saving.** `sweep 256 --collisions 2000000 --misses 100` takes 0.05 s. With 512 added, I stopped it after 100 s with nothing printed, since it moves the samples of all two million collisions at both depths. `--timing-only` takes 0.13 s. Is that a fair price for trying every depth on the same collisions?
3. **`events --misses` doesn't show that the triggers ran out.** `events 208 --collisions 3 --misses 5` has only two misses, and exits with 0 like any other. It takes a second command to tell.
4. **A full sweep of deep rings is slow, and its memory isn't checked first.** `sweep 32768 --spacing 40000` took 24 s, against under 0.01 s with `--timing-only`. `sweep 100000000 --collisions 1` ended with exit code 102 and a stack trace that doesn't name the depth as the cause.

## 2027-01-07, at 29a4888
**One bug found, which is about speed.** I found no wrong answer.

### Bug: long suppressed windows take minutes once links lack room
The detector is like a drift chamber. It has 4,096 channels, as the example does, but its windows are 4,000 ticks, which is 100 µs at 40 MHz.

    echo 'tpc 32 128 10 40 0 3999' > tmp/tpc.txt
    echo 'tpc 5' > tmp/hits.txt
    tmp/main sweep 8192 --timing-only --detector tmp/tpc.txt --occupancy tmp/hits.txt --latency 4000 --spacing 40

**It should take seconds.** That's one depth, the default 20,000 collisions, and no samples moved. Overlapping windows and full buffers are what SPEC.md is about, and the ticket for zero suppression asked for seconds from a default sweep. A scratch program in C, on one core, found the same misses and the same 32 rows of blame in 5 s, including `noisiest` and `hits`.

**It took 300 s,** and printed nothing until the end. The more triggers are refused, the longer it takes:

| Occupancy | Missed | The program | The scratch program |
|-|-|-|-|
| 1% | 0% | 1.3 s | not run |
| 2% | 86% | 50 s | 2 s |
| 3% | 98% | 183 s | 5 s |
| 5% | 100% | 300 s | 5 s |
| 5%, at the default spacing | 100% | 300 s | 41 s |

`trace` takes 73 s on the input above. README.md says that `--timing-only` has to find the hits in every window, but the only time that it gives is two or three seconds. `--misses 100` avoids the wait here.

### What I tried
I looked where the last review didn't.
- **The random draws,** which its model copied or left alone. I checked gaps at spacings from 1.0001 to 10^7, delays, neighboring seeds, six occupancies from 0.0001% to 99.9999% over 2 billion samples each, and every pair of 384 channels. All were within chance. A model with Python's own random numbers missed 22.7% to 22.9% of its collisions in four runs, and the program 22.7% to 22.8%.
- **Wide links and longer runs.** 272 cases went through all three commands, against a new model that learns the hits from `events` on a faster, reordered detector. They had up to 65,537 channels on a link, widths around powers of two, up to 14,000 triggers, ticks across 2^31, 2^32 and 2^53, and one, three or four cores. Everything agreed.
- **Files and arguments.** I tried links, pipes, odd file names, UTF-16, the wrong kind of file, a file overwritten during a run, odd depths and seeds, repeated options, and signals partway through.
- **Time and memory,** with up to 10^8 collisions, with and without `--misses`, and with jitters of up to 10^8. I didn't run 10^9 to the end either, since README.md's figures put it beyond this machine's memory.

### For the owner to decide
These aren't bugs. The worst is first.

1. **A run without `--misses` can also end while it's still starting up, and report no misses for links that can't keep up.** `sweep 262144 --timing-only --spacing 80` gives **0.0000%** and `none`, but 9.1% with `--collisions 10000000`. At a depth of a million and a spacing of 50, it's 0.0000% against 42.5%. This widens the last review's first point. Should a sweep warn when a link is given more than it can send?
2. **A repeated option silently replaces the earlier one.** With `endcap 1` in a.txt and `tracker 1` in b.txt, `sweep 256 --occupancy a.txt --occupancy b.txt` leaves the endcap unsuppressed and gives 6.8%. One file with both lines gives 1.6%. A second `--triggers` drops the first file too. Should a repeat be bad input?
3. **README.md's memory figures leave out the events.** With the detector `tpc 32 128 10 4000 0 19999`, `sweep 20100 --latency 20000 --collisions 3` took about 660 MB, where those figures give 335 MB. It matters when a window fills most of its ring.
