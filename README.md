# readout
Simulates the readout buffers of a particle detector. Every channel records into a ring, and a trigger to keep a collision arrives some time later. The trigger pins a window in every ring, shared links drain the pinned samples, and the fragments are assembled into events. A trigger is refused if any ring has already overwritten its window, or would come round to it before it could be sent. For each buffer depth, you get the fraction of collisions missed and the channels responsible.

    stet build -o tmp/readout

## Comparing depths
    $ tmp/readout sweep 208 256 384 512
    4,096 channels on 43 links, 20,000 collisions

    depth  missed  fraction  channels responsible   overwritten  no room  sole cause
      208  12,912  64.5600%  muon/0-7/0-63               12,435        4      11,544
                             endcap/0/0-127                   0    1,368         315
                             calorimeter/0-13/0-63            0      508           0
                             tracker/0-19/0-127               0       19           0
      256   1,367   6.8350%  endcap/0/0-127                   0    1,279       1,202
                             muon/0-7/0-63                    0      119          88
                             calorimeter/0-13/0-63            0       49           0
                             tracker/0-19/0-127               0        1           0
      384      23   0.1150%  endcap/0/0-127                   0       23          23
      512       0   0.0000%  none

    depth  events checked  samples in events   samples sent
      208           7,088        620,568,576    615,011,840
      256          18,633      1,631,356,416  1,521,099,776
      384          19,977      1,749,026,304  1,565,437,440
      512          20,000      1,751,040,000  1,566,327,808

A depth is the samples that each ring holds. Channels are named `part/link/channel`, and a row lists those that were at fault at least once. Several parts can be at fault in one refusal, so `sole cause` counts the refusals in which no other row was.

That takes a second or two for each depth on four cores. The rings go on recording between triggers, so deep rings with rare triggers take much longer: `sweep 32768 --spacing 40000` takes over a minute and a half. `--timing-only` moves no samples, and finds the same misses at about ten million collisions a second, whatever the depth:

    tmp/readout sweep 384 512 640 --timing-only --collisions 10000000

## Runs that are too short
Links start idle, so deep rings miss nothing until they've filled. And with a long jitter, the first triggers to be decided are mostly the quick ones. Both give a short run too low a fraction.

**A sweep of random triggers is too short for a depth if the last trigger that it handles is decided before tick 100 × (depth + jitter).** After the tables, it writes a line to standard error for each such depth. The exit code is still 0:

    $ tmp/readout sweep 262144 --timing-only --spacing 80
    4,096 channels on 43 links, 20,000 collisions

     depth  missed  fraction  channels responsible  overwritten  no room  sole cause
    262144       0   0.0000%  none
    readout: warning: the run is too short for depth 262144, so its fraction may be too low

With ten million collisions, that depth misses 9.1%. To lengthen a run, raise `--collisions` well above 100 × (depth + jitter) / spacing. If `--misses` is what stops it, raise that or leave it out.

**This is only a rule of thumb.** A link that's barely overloaded takes much longer to fill its rings, and can still look fine without a warning. So try a longer run, and see whether the fraction moves. Trigger files, `trace` and `events` never get this warning.

## Stopping once there are enough misses
A fraction is only as good as the misses behind it. `--misses N` works with all three commands, and stops with the trigger that brings the misses to N. `--collisions`, which is still 20,000 by default, or the trigger file is then the upper limit:

    $ tmp/readout sweep 256 384 --timing-only --collisions 1000000 --misses 100
    4,096 channels on 43 links, 86,474 collisions

    depth  missed  fraction  channels responsible   overwritten  no room  sole cause
      256   5,819   6.7292%  endcap/0/0-127                   0    5,441       5,159
                             muon/0-7/0-63                    0      479         378
                             calorimeter/0-13/0-63            0      190           0
                             tracker/0-19/0-127               0        1           0
      384     100   0.1156%  endcap/0/0-127                   0      100         100

The first line gives the collisions handled. Every depth is tried on the same ones, so a sweep goes on until all its depths have enough, and some get more. To stop each as soon as it can, sweep them one at a time.

N misses alone are no guarantee, since they can all come while a run is still too short. With a million collisions, `sweep 32768 --spacing 50` gives 42.7%, but 8.4% and a warning if `--misses 100` stops it.

**If the triggers run out first,** all three commands write a line to standard error for each depth that has fewer than N misses, after any that say the run is too short. Standard output is then what it would be without the option, and the exit code is still 0:

    $ tmp/readout sweep 384 512 --timing-only --collisions 1000000 --misses 100
    4,096 channels on 43 links, 1,000,000 collisions

    depth  missed  fraction  channels responsible  overwritten  no room  sole cause
      384   1,149   0.1149%  endcap/0/0-127                  0    1,149       1,149
      512      34   0.0034%  endcap/0/0-127                  0       34          34
    readout: warning: the triggers ran out before depth 512 had enough misses

Random collisions are drawn as they're needed, so a high limit costs no time or memory until it's used. A trigger file is always read whole. With `--misses`, a sweep works on all its depths at once, at about 8 bytes a collision for each, plus any recent hit counts (see [Memory](#memory)). `trace` and `events` find where to stop before they print anything.

## Looking closer
`trace` lists each trigger's verdict as CSV. A refusal names a buffer, and the tick of a sample that it had lost or would lose.

    $ tmp/readout trace 208 --collisions 3
    collision,decision,verdict,buffer,sample
    485,590,accepted,,
    779,896,overwritten,muon/0/0,679
    1120,1238,overwritten,muon/0/0,1020

`events` lists every channel's window in each accepted event, which is about 350 KB an event here. The samples are a test pattern.

    $ tmp/readout events 256 --collisions 1 | head -3
    collision,channel,first_tick,samples
    485,tracker/0/0,484,107 248 117
    485,tracker/0/1,484,173 108 171

## Your own detector and triggers
Time is in ticks, and every channel takes one sample in each. `--detector FILE` names a file like [examples/detector.txt](examples/detector.txt), which is the default. Each line is a part, made of identical links:

    # name       links  channels  bits  rate  before  after
    calorimeter  14     64        12    160   3       12

Each of these 14 links serves 64 channels of 12-bit samples, and sends 160 bits a tick. A window has the collision's sample, 3 before it and 12 after it.

Collisions come at random, on average `--spacing` ticks apart. The default of 400 is 100 kHz on a 40 MHz clock. Each is decided after `--latency` ticks, plus from 0 to `--jitter` more, and `--seed` chooses another run. Or name a file with `--triggers`, in which each line has the tick of a collision and the tick of its decision:

    printf '1000 1100\n1004 1103\n' > tmp/triggers.txt
    tmp/readout sweep 224 256 --triggers tmp/triggers.txt

Repeating an option that takes a value is bad input, even with the same value, but a depth can be repeated. The exit code is 2 for bad input, 3 if output was lost, and 102 if the system refuses the memory. [NOTES.md](NOTES.md) has the finer rules, and what isn't simulated.

## Zero suppression, and finding a noisy channel
Real front ends send only their hits. `--occupancy FILE` works with all three commands, and gives the percentage of each channel's samples that are hits, from 0 to 100 with up to four decimals:

    tracker          1.5
    tracker/8-9      4
    tracker/3/16-17  100   # noisy

Channels are `part`, `part/links` or `part/links/channels`, with numbers or ranges, and a later line overrides an earlier one. A part that any line names is suppressed, and the file has to cover all its channels. Other parts send every sample.

A hit takes its part's bits, plus an address that can number its link's channels: 7 bits for 128. An empty sample takes none, and `events` prints it as `-`. Each link of a suppressed part has its own queue, so a sweep gives a row to each that lacked room. Here one of 1,024 channels is always on, and costs a quarter of the collisions:

    $ echo 'pixels 8 128 8 2 3 12' > tmp/pixels.txt
    $ printf 'pixels 0.1\npixels/3/17 100\n' > tmp/hits.txt
    $ tmp/readout sweep 256 --timing-only --detector tmp/pixels.txt --occupancy tmp/hits.txt
    1,024 channels on 8 links, 20,000 collisions

    depth  missed  fraction  channels responsible  overwritten  no room  sole cause  noisiest                 hits
      256   4,840  24.2000%  pixels/3/0-127                  0    4,840       4,840  pixels/3/17  77,440 of 90,020

All of link 3's channels lacked room, since they wait in one queue. `noisiest` is the one with the most hits in the windows that the link lacked room for, and `hits` is its count out of the link's. Mask it with an occupancy of 0, and nothing is missed:

    $ echo 'pixels/3/17 0  # masked' >> tmp/hits.txt
    $ tmp/readout sweep 256 --timing-only --detector tmp/pixels.txt --occupancy tmp/hits.txt
    1,024 channels on 8 links, 20,000 collisions

    depth  missed  fraction  channels responsible  overwritten  no room  sole cause  noisiest  hits
      256       0   0.0000%  none

`--seed` chooses the hits, so with `--occupancy` it's allowed beside `--triggers`. Changing one channel's occupancy leaves the collisions and every other channel's hits as they were. `samples sent` leaves out empty samples, and `samples in events` includes them.

**Headers and correlated hits aren't simulated.** A link sends nothing but hits and their addresses. Each sample is a hit independently of its neighbors, of the ticks around it and of any collision, so there are no clusters, pulses or bursts of noise.

With every part of the example suppressed, a sweep takes about seven seconds for each depth on four cores. `--timing-only` takes two or three, since it still has to find the hits in every window.

Windows that overlap share that work, even when they're refused. With the detector `tpc 32 128 10 40 0 3999` and the occupancy `tpc 5`, `sweep 8192 --timing-only --latency 4000` takes about 15 seconds, and about 4 with `--spacing 40`. A jitter of over 30 windows loses some of the saving, and so do windows that have millions of ticks between all their links.

## Memory
A run needs 5 MB, 300 bytes for each link, and memory for:
- **Its triggers:** 30 to 50 bytes for each collision on four cores. More cores try more depths at once, at about 8 bytes more for each.
- **Its rings,** if it moves samples: for each sample of depth, 4 bytes in each channel and 8 in each link. That's 17 GB for the example at a depth of a million. A suppressed channel takes 6 bytes in place of 4. A sweep has one depth's rings at a time, so count its deepest.
- **Its events,** if it moves samples: for each tick of a window, 4 bytes in each channel, or 8 in a suppressed one, whatever its occupancy. Count at least 17 MB, since small events are built in batches. `events` needs 6 bytes more for each tick of the longest window, to print a line.
- **The blame of its suppressed parts,** for each depth: 10 bytes in each channel, and in each link 600, plus 8 for each of a window's first 1,024 ticks.
- **Their recent hit counts:** for each tick of the depth or of 32 windows, whichever is less, up to 8 bytes in each link and 16 in each part. That's never more than 67 MB in all, however long the run, but each depth that's being tried at once has its own.

`events` moves samples, and so does `sweep` without `--timing-only`. **To size a job, allow half as much again as the sum,** since memory that's freed can't always be reused. Most runs that were measured took about the sum, but some with hundreds of links and several depths took a third more.

With the detector `tpc 32 128 10 4000 0 19999`, these are the peaks at a depth of 20,100, with `--latency 20000 --collisions 3`:

| | Rings | Events | The sum | `sweep` took | `events` took |
|-|-|-|-|-|-|
| Not suppressed | 334 MB | 328 MB | 667 MB | 665 MB | 665 MB |
| With `tpc 5` | 499 MB | 655 MB | 1,165 MB | 1,247 MB | 1,247 MB |

Nothing checks that the machine has that much. A system that promises more than it has, as Linux does, may kill the run, and a sweep prints nothing until all its depths are done.

## How sure it is
These hold for every detector, occupancy, depth and list of triggers that the program takes. They're about runs that finish, and don't rule out a panic or a lack of memory.

The *gate* is the code that accepts or refuses a trigger, from what the links already have queued. Each command has to put every trigger to it once, and keep the queues from one trigger to the next. That's proved for a sweep's misses and blame, but only tested for `trace`, `events` and the samples that a sweep moves.

**Proved, for the hits** (src/hits.stet):
- For one seed, channel and tick, raising the channel's occupancy never removes a hit, and the other channels' occupancies make no difference. 0% has no hits, and 100% has nothing else.

**Proved, for the decisions** (src/gate.stet, src/windows.stet and src/hit_cache.stet):
- A trigger is pinned in every part of the detector, or it changes nothing.
- A trigger is accepted exactly when no ring has overwritten its window and, by the links' rates and queues, every new sample would leave before its ring came round to it. That includes empty samples, on every link of a suppressed part.
- Every refusal names a buffer that had overwritten a sample of the window, or that couldn't have sent one in time. It lists each link at fault once, in the detector's order, with that link's lowest channel at fault. Where a suppressed link lacks room, the sample is that channel's earliest that would be late.
- A trigger asks the links for just those samples of its window that no accepted trigger has asked for.
- A remembered count of a link's hits is always what counting them again would give.
- Triggers reach the gate in the order of their decisions, and after their windows are stored.

**Proved, for the samples** (src/lane.stet and src/builder.stet):
- Each accepted trigger gets one event, in the same order. It holds exactly what every channel measured in its window, even when it overlaps others. Of a suppressed channel, it holds exactly the hits.
- Each link takes exactly as long to send as the gate allowed for. So a pinned sample is never overwritten before it has been sent.
- No sample is sent twice, and a suppressed link spends its time on hits alone.

**Proved, for the results** (src/report.stet, src/tally.stet and src/sweep.stet):
- A line of a trace says `accepted` exactly when the gate accepts its trigger. Otherwise it gives the cause, buffer and sample of one real fault.
- Every depth of a sweep is tried on the same triggers, and counts each of them once, as kept or missed.
- Counting a refusal adds to the blame of just the parts and links that it names, under the right cause and for the right channels.

**Proved, for a sweep with `--misses`** (src/sweep.stet and src/triggers.stet):
- Every depth has at least N misses, unless the triggers ran out. The sweep stops as soon as they all have N.
- Each depth's misses and blame are what a sweep without the option would give for just the triggers handled.
- From a trigger file, it handles the first triggers in the order of their decisions.

**Also checked on every run that moves samples,** which stops with a panic if one fails. These are proved not to fail, and the proofs don't rely on them:
- Every event is compared, sample by sample, with what each channel measured in its window, and with which of those are hits.
- No link reads a sample that has been overwritten, and no sample arrives twice.

**Only tested:**
- That each command simulates the depth, the detector, the occupancies and the seed that you asked for. The proofs hold for whichever ones the simulation is given.
- Turning events and counts into the text of `events` and `sweep`, and writing any command's lines out. All three commands are compared with a plain detector that's played tick by tick and bit by bit (src/model.tests).
- A sweep's second table, with or without `--misses`: the events checked, the samples in events and the samples sent. These are compared with that model too.
- That a trace names the first part and link at fault, when there are several.
- `noisiest`, `hits` and the order of a sweep's rows, and that a hit's size is its bits plus its address. These are also compared with the model.
- That hits come at their occupancy and look independent. The proofs and the model take the hash that draws them as the definition of a hit.
- That `--misses` reaches the sweep as written, that `trace` and `events` stop where a sweep does, and that their output is the start of the whole run's. These are compared with the model too.
- Which depths get a warning.
- That the random triggers of a run that stops are the first of the whole run.
- Reading files and options, the order of triggers that tie, and how random triggers are spread. One case is compared with the textbook formula for dead time.
- That the test pattern differs between ticks and links. The proofs take it as the definition of what a channel measured.
- The examples on this page, which test/readme.sh runs. The times and sizes that it quotes were measured by hand, and slow/memory.sh measures the memory again.
