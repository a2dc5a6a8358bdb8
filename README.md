# readout
`readout` helps you choose how deep a particle detector's buffers have to be. For each depth that you try, it gives the fraction of collisions that the detector would miss, and the channels responsible.

## What it simulates
Time is counted in *ticks*. In each tick, every channel records one sample in its own *ring*, over the oldest one there. A ring's *depth* is the number of samples that it holds.

A *trigger* is the decision to keep a collision, and it arrives some time afterward. It pins a *window* of samples around the collision in every ring. *Links*, which many channels share, then send the pinned samples, and these are assembled into an *event*. A detector has one or more *parts*, each made of identical links.

A trigger is refused, and its collision is *missed*, if any ring has already *overwritten* the window, or has *no room*, which means that it would come round to the window before it could be sent.

## A first sweep
Build the program:

    stet build -o tmp/readout

A *sweep* tries the same collisions at each depth that you list. By default it draws 20,000 at random, for [an example detector](examples/detector.txt):

    $ tmp/readout sweep 208 256 384 512
    4,096 channels on 43 links, 20,000 collisions

    depth  missed  fraction  channels responsible   overwritten  no room  sole cause
      208  12,912  64.5600%  muon/0-7/0-63               12,435        4      11,544
                             endcap/0/0-127                   0    1,368         315
                             calorimeter/0-13/0-63            0      508           0
                             tracker/0-19/0-127               0       19           0
      256   1,367   6.8350%  endcap/0/0-127                   0    1,279       1,202
                             muon/0-7/0-63                    0      119          88
                             calorimeter/0-13/0-63            0       49           0
                             tracker/0-19/0-127               0        1           0
      384      23   0.1150%  endcap/0/0-127                   0       23          23
      512       0   0.0000%  none

    depth  events checked  samples in events   samples sent
      208           7,088        620,568,576    615,011,840
      256          18,633      1,631,356,416  1,521,099,776
      384          19,977      1,749,026,304  1,565,437,440
      512          20,000      1,751,040,000  1,566,327,808

So this detector misses 6.8% of its collisions at a depth of 256, mostly because the endcap has no room. Channels are named `part/link/channel`, and a row lists those that were at fault at least once. A refusal counts in every row that's at fault, and `sole cause` counts those in which no other row was.

The second table comes from moving every sample and checking every event. A sample that several events share is sent only once. `--timing-only` moves no samples, and finds the same misses much sooner:

    tmp/readout sweep 384 512 640 --timing-only --collisions 10000000

## Your own detector and triggers
`--detector FILE` names a file that has a line for each part:

    # name       links  channels  bits  rate  before  after
    calorimeter  14     64        12    160   3       12

Each of these 14 links serves 64 channels of 12-bit samples, and sends 160 bits a tick. A window has the collision's sample, 3 before it and 12 after it.

These options describe the random triggers:

| Option | What it sets | Default |
|-|-|-|
| `--collisions` | The number of collisions | 20,000 |
| `--spacing` | The mean ticks from one collision to the next | 400, or 100 kHz on a 40 MHz clock |
| `--latency` | The fewest ticks from a collision to its trigger | 100 |
| `--jitter` | The most ticks that are added to that at random | 20 |
| `--seed` | Which random run you get | 1 |

In place of those, `--triggers FILE` names a file in which each line has the tick of a collision and the tick of its decision. This sweep uses both kinds of file:

    echo 'calorimeter 14 64 12 160 3 12' > tmp/detector.txt
    printf '1000 1100\n1004 1103\n' > tmp/triggers.txt
    tmp/readout sweep 160 192 --detector tmp/detector.txt --triggers tmp/triggers.txt

Repeating an option that takes a value is bad input, even with the same value, but a depth can be repeated. The exit code is 2 for bad input, 3 if output was lost, and 102 if the system refuses the memory. [NOTES.md](NOTES.md) has the finer rules, and the limits on each number.

## Looking closer
`trace` lists each trigger's verdict as CSV. A refusal names a buffer, and the tick of a sample that it had lost or would lose.

    $ tmp/readout trace 208 --collisions 3
    collision,decision,verdict,buffer,sample
    485,590,accepted,,
    779,896,overwritten,muon/0/0,679
    1120,1238,overwritten,muon/0/0,1020

`events` lists every channel's window in each accepted event, which is about 350 KB an event here.

    $ tmp/readout events 256 --collisions 1 | head -3
    collision,channel,first_tick,samples
    485,tracker/0/0,484,107 248 117
    485,tracker/0/1,484,173 108 171

## Stopping once there are enough misses
A fraction is only as good as the misses behind it. `--misses N` stops any of the three commands with the trigger that brings the misses to N. `--collisions` or the trigger file is then the upper limit:

    $ tmp/readout sweep 256 384 --timing-only --collisions 1000000 --misses 100
    4,096 channels on 43 links, 86,474 collisions

    depth  missed  fraction  channels responsible   overwritten  no room  sole cause
      256   5,819   6.7292%  endcap/0/0-127                   0    5,441       5,159
                             muon/0-7/0-63                    0      479         378
                             calorimeter/0-13/0-63            0      190           0
                             tracker/0-19/0-127               0        1           0
      384     100   0.1156%  endcap/0/0-127                   0      100         100

The first line gives the collisions handled. Every depth is tried on the same ones, so a sweep goes on until all its depths have enough, and some get more. To stop each as soon as it can, sweep them one at a time.

## The two warnings
Warnings go to standard error, after the output, and the exit code is still 0.

### The run is too short
Links start idle, so deep rings miss nothing until they've filled. And with a long jitter, the first triggers to be decided are mostly the quick ones. Both give a short run too low a fraction.

**A sweep of random triggers is too short for a depth if the last trigger that it handles is decided before tick 100 × (depth + jitter).** Each such depth gets a warning. Trigger files, `trace` and `events` never get this one.

    $ tmp/readout sweep 262144 --timing-only --spacing 80
    4,096 channels on 43 links, 20,000 collisions

     depth  missed  fraction  channels responsible  overwritten  no room  sole cause
    262144       0   0.0000%  none
    readout: warning: the run is too short for depth 262144, so its fraction may be too low

With ten million collisions, that depth misses 9.1%. To lengthen a run, raise `--collisions` well above 100 × (depth + jitter) / spacing. If `--misses` is what stops it, raise that or leave it out.

**This is only a rule of thumb.** A link that's barely overloaded takes much longer to fill its rings, and can still look fine without a warning. So try a longer run, and see whether the fraction moves.

N misses alone are no guarantee, since they can all come while a run is still too short. With a million collisions, `sweep 32768 --spacing 50` gives 42.7%, but 8.4% and a warning if `--misses 100` stops it.

### The triggers ran out
**With `--misses N`, all three commands warn of each depth that ends with fewer than N misses,** after any warnings that the run is too short. Standard output is then what it would be without the option.

    $ tmp/readout trace 208 --collisions 3 --misses 5 > /dev/null
    readout: warning: the triggers ran out before depth 208 had enough misses

## Zero suppression, and finding a noisy channel
Real front ends send only their *hits*, the samples that have a signal. `--occupancy FILE` works with all three commands, and gives the percentage of each channel's samples that are hits, from 0 to 100 with up to four decimals:

    tracker          1.5
    tracker/8-9      4
    tracker/3/16-17  100   # noisy

Channels are `part`, `part/links` or `part/links/channels`, with numbers or ranges, and a later line overrides an earlier one. A part that any line names is suppressed, and the file has to cover all its channels. Other parts send every sample.

A hit takes its part's bits, plus an address that can number its link's channels: 7 bits for 128. An empty sample takes none, and `events` prints it as `-`. Each link of a suppressed part has its own queue, so a sweep gives a row to each that lacked room. Here one of 1,024 channels is always on, and costs a quarter of the collisions:

    $ echo 'pixels 8 128 8 2 3 12' > tmp/pixels.txt
    $ printf 'pixels 0.1\npixels/3/17 100\n' > tmp/hits.txt
    $ tmp/readout sweep 256 --timing-only --detector tmp/pixels.txt --occupancy tmp/hits.txt
    1,024 channels on 8 links, 20,000 collisions

    depth  missed  fraction  channels responsible  overwritten  no room  sole cause  noisiest                 hits
      256   4,840  24.2000%  pixels/3/0-127                  0    4,840       4,840  pixels/3/17  77,440 of 90,020

All of link 3's channels lacked room, since they wait in one queue. `noisiest` is the one with the most hits in the windows that the link lacked room for, and `hits` is its count out of the link's. Mask it with an occupancy of 0, and nothing is missed:

    $ echo 'pixels/3/17 0  # masked' >> tmp/hits.txt
    $ tmp/readout sweep 256 --timing-only --detector tmp/pixels.txt --occupancy tmp/hits.txt
    1,024 channels on 8 links, 20,000 collisions

    depth  missed  fraction  channels responsible  overwritten  no room  sole cause  noisiest  hits
      256       0   0.0000%  none

`--seed` chooses the hits, so it's allowed beside `--triggers`, but only with `--occupancy`. Changing one channel's occupancy leaves the collisions and every other channel's hits as they were. `samples sent` leaves out empty samples, and `samples in events` includes them.

## What isn't simulated
- **Rings that step over pinned samples.** A ring here is a plain circular buffer that always records, so a trigger is refused at once if any of its samples couldn't be sent in time.
- **Collisions that no trigger asks for.** The fraction missed is the refused triggers out of all triggers.
- **Headers and compression.** A link sends nothing but samples, or hits and their addresses.
- **Correlated hits.** Each sample is a hit independently of its neighbors, of the ticks around it and of any collision, so there are no clusters, pulses or bursts of noise.
- **Real signals.** The samples' values are a test pattern.

## Time
These are rough times for each depth of a sweep, on four cores. A fast machine can be several times quicker.
- **The example** takes a second or two. The rings go on recording between triggers, so `sweep 32768 --spacing 40000` takes over a minute and a half. `--timing-only` handles about ten million collisions a second, whatever the depth.
- **With every part suppressed,** it takes about seven seconds. `--timing-only` takes two or three, since it still has to find the hits in every window.
- **Long suppressed windows** share that work where they overlap. With the detector `tpc 32 128 10 40 0 3999` and the occupancy `tpc 5`, `sweep 8192 --timing-only --latency 4000` takes about 15 seconds, and about 4 with `--spacing 40`. A jitter of over 30 windows loses some of the saving, and so do windows that have millions of ticks between all their links.

With `--misses`, random collisions are drawn as they're needed, so a high limit costs no time or memory until it's used. A trigger file is always read whole, and `trace` and `events` find where to stop before they print anything.

## Memory
A run needs 5 MB, 300 bytes for each link, and memory for:
- **Its triggers:** 30 to 50 bytes for each collision on four cores. More cores try more depths at once, and a sweep with `--misses` tries them all at once, at about 8 bytes more for each.
- **Its rings,** if it moves samples: for each sample of depth, 4 bytes in each channel and 8 in each link. That's 17 GB for the example at a depth of a million. A suppressed channel takes 6 bytes in place of 4. A sweep has one depth's rings at a time, so count its deepest.
- **Its events,** if it moves samples: for each tick of a window, 4 bytes in each channel, or 8 in a suppressed one, whatever its occupancy. Count at least 17 MB, since small events are built in batches. `events` needs 6 bytes more for each tick of the longest window, to print a line.
- **The blame of its suppressed parts,** for each depth: 10 bytes in each channel, and in each link 600, plus 8 for each of a window's first 1,024 ticks.
- **Their recent hit counts:** for each tick of the depth or of 32 windows, whichever is less, up to 8 bytes in each link and 16 in each part. That's never more than 67 MB in all, however long the run, but each depth that's being tried at once has its own.

`events` moves samples, and so does `sweep` without `--timing-only`. **To size a job, allow half as much again as the sum,** since memory that's freed can't always be reused. Most runs that were measured took about the sum, but some with hundreds of links and several depths took a third more.

With the detector `tpc 32 128 10 4000 0 19999`, these are the peaks at a depth of 20,100, with `--latency 20000 --collisions 3`:

| | Rings | Events | The sum | `sweep` took | `events` took |
|-|-|-|-|-|-|
| Not suppressed | 334 MB | 328 MB | 667 MB | 665 MB | 665 MB |
| With `tpc 5` | 499 MB | 655 MB | 1,165 MB | 1,247 MB | 1,247 MB |

Nothing checks that the machine has that much. A system that promises more than it has, as Linux does, may kill the run, and a sweep prints nothing until all its depths are done.

## What's proved, and what's only tested
The proofs hold for every detector, occupancy, depth and list of triggers that the program takes. They're about runs that finish, and don't rule out a panic or a lack of memory.

**Proved, for the decisions:**
- Triggers are decided in order, and after their windows are stored. Each is pinned in every part, or changes nothing that decides a verdict.
- A trigger is accepted exactly when no ring has overwritten its window, and every new sample, even an empty one, would leave before its ring came round to it.
- A refusal lists each link at fault once, in the detector's order, with its lowest channel at fault and a sample that was overwritten or would be late. Where a suppressed link lacks room, that's the channel's earliest late sample.
- A line of a trace says `accepted` exactly when its trigger is. Otherwise it gives the cause, buffer and sample of one real fault.

**Proved, for the samples:**
- Each accepted trigger gets one event, in order. It holds exactly its window from every channel, or the hits from a suppressed one, even when it overlaps others.
- A trigger asks the links for just the samples that no accepted one has asked for.
- Each link takes exactly the time that the decisions allowed for, and a suppressed link spends it on hits alone. No pinned sample is overwritten before it's sent, and none is sent twice.
- Raising a channel's occupancy never removes a hit, and other channels' occupancies make no difference. 0% has no hits, and 100% has nothing else. A remembered count of hits is never stale.

**Proved, for a sweep:**
- Every depth is tried on the same triggers, and counts each once, as kept or missed.
- A refusal adds to the blame of just the parts and links that it names, under the right cause and for the right channels.
- With `--misses N`, it stops as soon as every depth has N misses, and no sooner unless the triggers run out. Its misses and blame are those of a sweep of just the triggers handled, which are the first that a trigger file decides.

**Checked as it runs,** with a panic if it fails: every sample of every event is right, no link reads an overwritten sample, no sample arrives twice, and each fault has a row of blame.

**Only tested,** against a plain model that's played tick by tick and bit by bit (src/model.tests):
- `trace`, `events` and the samples that a sweep moves take every trigger once, and keep the links' queues from one to the next.
- The text of `events` and `sweep` is right, including the second table, `noisiest`, `hits` and the order of the rows, and every command's lines are written out.
- A trace names the first part and link at fault, and a hit takes its bits plus its address.
- `--misses` is used as written, and `trace` and `events` stop where a sweep does, having printed the start of the whole run.

**Only tested,** in other ways:
- Files and options are read correctly, and each command simulates what you asked for.
- The right depths get each warning.
- Triggers that tie keep their order, and random ones are spread as described. A random run that stops has handled the first of the whole run.
- Hits come at their occupancy and look independent, and the test pattern differs between ticks and links. The proofs and the model take both as given.
- This page's examples run as shown (test/readme.sh). Its times and sizes were measured by hand, and slow/memory.sh measures the memory again.
