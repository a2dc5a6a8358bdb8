// These tests run the real main on a simulated machine.
import server/scenarios { CommandResult, run_command, start_command, write_file }
import ./signal { Source }

const files = [
  ("small", "fast 2 1 8 8 0 0\nslow 1 2 8 8 1 1\n"),
  ("small_triggers", "10 11\n11 12\n14 15\n30 36\n40 47\n50 51\n"),
  ("bad", "\nfast 2\n"),
  ("early", "5 5\n"),
  ("empty", ""),
  ("pixels", "pix 3 4 6 4 1 0\ncal 1 2 8 8 0 0\n"),
  ("pixel_triggers", "100 104\n102 106\n104 108\n120 130\n140 144\n"),
  ("noisy", "pix 0\npix/1/2 100\npix/2/0-1 100\n"),
  ("cal", "cal 1 2 8 8 1 1\n"),
  ("cal_triggers", "60 62\n10 12\n13 15\n14 16\n30 40\n38 40\n80 95\n"),
]

// At a depth of 7, these triggers overlap, run out of room and come too late.
pub const small_run = "--detector small --triggers small_triggers"

pub const pixel_run = "--detector pixels --triggers pixel_triggers"

pub const cal_run = "--detector cal --triggers cal_triggers"

pub fn with_tool(scene: fn()) {
  scenarios.run(main, autostart: false, files: files.map(file => (file.0, file.1.bytes)), scene)
}

pub fn printed(lines: Str) -> CommandResult { CommandResult { stdout: "{lines}\n" } }

test "a trace names a buffer for each refusal" with scenarios {
  // The slow link sends ticks 9 to 12 during ticks 11 to 18. Tick 13 would follow in 19 and 20, but
  // it's overwritten as 20 begins.
  with_tool(() => {
    expect run_command("trace 7 {small_run}") == printed("""
      collision,decision,verdict,buffer,sample
      10,11,accepted,,
      11,12,accepted,,
      14,15,no_room,slow/0/0,15
      30,36,overwritten,slow/0/0,29
      40,47,overwritten,fast/0/0,40
      50,51,accepted,,
      """)
  })
}

test "a trace names the lowest channel that lacks room" with scenarios {
  // Tick 11's sample would leave in tick 15 for channel 0, and in tick 16 for channel 1.
  with_tool(() => {
    write_file("lone_trigger", "10 11\n")
    for (depth, buffer) in [(4, "slow/0/0"), (5, "slow/0/1")] {
      expect run_command("trace {depth} --detector small --triggers lone_trigger")
        == printed("collision,decision,verdict,buffer,sample\n10,11,no_room,{buffer},11")
    }
  })
}

test "a sweep gives the fraction missed and the channels responsible" with scenarios {
  // The hardest trigger is the one at 47. Its last sample, from tick 41, leaves in tick 52.
  with_tool(() => {
    expect run_command("sweep 7 9 11 12 --timing-only {small_run}") == printed("""
      4 channels on 3 links, 6 collisions

      depth  missed  fraction  channels responsible  overwritten  no room  sole cause
          7       3  50.0000%  slow/0/0-1                      2        1           2
                               fast/0-1/0                      1        0           0
          9       3  50.0000%  slow/0/0-1                      0        3           3
         11       1  16.6667%  slow/0/1                        0        1           1
         12       0   0.0000%  none
      """)
  })
}

test "blame is ordered by both causes together, and ties by the detector's order" with scenarios {
  // The triggers come 3, 7 and 9 ticks late. Either cause alone would give another order.
  with_tool(() => {
    write_file("parts", "a 1 1 4 1 0 0\nb 1 1 1 9 3 0\nc 1 1 5 1 1 0\nd 1 1 4 1 0 0\n")
    write_file("times", "20 23\n40 47\n60 69\n")
    expect run_command("sweep 10 --timing-only --detector parts --triggers times") == printed("""
      4 channels on 4 links, 3 collisions

      depth  missed   fraction  channels responsible  overwritten  no room  sole cause
         10       3  100.0000%  c/0/0                           1        2           1
                                a/0/0                           0        2           0
                                b/0/0                           2        0           0
                                d/0/0                           0        2           0
      """)
  })
}

test "a full sweep adds what was sent, in which shared samples count once" with scenarios {
  // An event has 8 samples, and the first two events share 4.
  with_tool(() => {
    misses = run_command("sweep 7 12 --timing-only {small_run}").stdout
    expect run_command("sweep 7 12 {small_run}") == printed(
      misses + """

        depth  events checked  samples in events  samples sent
            7               3                 24            20
           12               6                 48            44
        """
    )
  })
}

test "events lists each accepted window from every channel" with scenarios {
  var expected = "collision,channel,first_tick,samples"
  for collision in [10, 11, 50] {
    for link in 0..2 {
      sample = Source { link, bits: 8 }.sample(collision, 0)
      expected.add("\n{collision},fast/{link}/0,{collision},{sample}")
    }

    for channel in 0..2 {
      samples =
        [-1, 0, 1].map(at => "{Source { link: 2, bits: 8 }.sample(collision + at, channel)}")
      expected.add("\n{collision},slow/0/{channel},{collision - 1},{samples.join(" ")}")
    }
  }

  with_tool(() => {
    expect run_command("events 7 {small_run}") == printed(expected)
  })
}

test "the options for random triggers are used" with scenarios {
  with_tool(() => {
    beam = "trace 99 --detector small --collisions 2"
    expect run_command("{beam} --spacing 1 --latency 5 --jitter 0") == printed("""
      collision,decision,verdict,buffer,sample
      1,6,accepted,,
      2,7,accepted,,
      """)
    expect run_command("{beam} --seed 1") == run_command(beam)
    expect run_command("{beam} --seed 2") != run_command(beam)
  })
}

test "the defaults are those that --help gives" with scenarios {
  with_tool(() => {
    help = run_command("--help").stdout.words().list().join(" ")
    for default in [20_000, 400, 100, 20, 1] { expect help.contains("(default: {default})") }
    given = "--spacing 400 --latency 100 --jitter 20 --seed 1"
    expect run_command("trace 208 --collisions 50")
      == run_command("trace 208 --collisions 50 {given}")
    expect run_command("sweep 1 --timing-only").stdout
      .starts_with("4,096 channels on 43 links, 20,000 collisions\n")
  })
}

test "a comment ends with its line, even if lines end in a bare CR" with scenarios {
  with_tool(() => {
    write_file("parts", "fast 2 1 8 8 0 0 # inner\rslow 1 2 8 8 1 1 # outer\r")
    write_file("times", "10 11 # a burst\r11 12\r14 15\r")
    expect run_command("trace 7 --detector parts --triggers times") == printed("""
      collision,decision,verdict,buffer,sample
      10,11,accepted,,
      11,12,accepted,,
      14,15,no_room,slow/0/0,15
      """)
  })
}

test "a reader that goes away ends the tool with 141" with scenarios {
  with_tool(() => {
    process = start_command("trace 7 {small_run}")
    process.close_output()
    expect process.wait_for_exit(1m) == 141
  })
}

test "events prints - for an empty sample" with scenarios {
  with_tool(() => {
    write_file("parts", "pix 2 2 8 9 1 1\ncal 1 1 12 12 0 1\n")
    write_file("times", "100 105\n101 106\n")
    write_file("levels", "pix 0\npix/1/0 100  # noisy\n")
    expect run_command("events 32 --detector parts --triggers times --occupancy levels")
      == printed("""
        collision,channel,first_tick,samples
        100,pix/0/0,99,- - -
        100,pix/0/1,99,- - -
        100,pix/1/0,99,254 107 82
        100,pix/1/1,99,- - -
        100,cal/0/0,100,845 2022
        101,pix/0/0,100,- - -
        101,pix/0/1,100,- - -
        101,pix/1/0,100,107 82 198
        101,pix/1/1,100,- - -
        101,cal/0/0,101,2022 2085
        """)
  })
}

test "a trace names the lowest link at fault" with scenarios {
  with_tool(() => {
    expect run_command("trace 12 {pixel_run} --occupancy noisy") == printed("""
      collision,decision,verdict,buffer,sample
      100,104,accepted,,
      102,106,no_room,pix/2/0,101
      104,108,no_room,pix/2/0,104
      120,130,no_room,pix/1/2,119
      140,144,accepted,,
      """)
  })
}

test "a trace can name an empty sample that waits too long" with scenarios {
  with_tool(() => {
    write_file("parts", "pix 1 2 7 2 0 0\n")
    write_file("times", "100 101\n94 102\n95 102\n98 102\n99 102\n")
    write_file("levels", "pix/0/0 0\npix/0/1 100\n")
    expect run_command("trace 10 --detector parts --triggers times --occupancy levels")
      == printed("""
        collision,decision,verdict,buffer,sample
        100,101,accepted,,
        94,102,no_room,pix/0/0,94
        95,102,no_room,pix/0/1,95
        98,102,no_room,pix/0/1,98
        99,102,accepted,,
        """)
  })
}

test "a sweep has a row for each link that lacked room, with its noisiest channel" with scenarios {
  with_tool(() => {
    expect run_command("sweep 8 12 24 {pixel_run} --occupancy noisy") == printed("""
      14 channels on 4 links, 5 collisions

      depth  missed   fraction  channels responsible  overwritten  no room  sole cause  noisiest     hits
          8       5  100.0000%  pix/2/0-3                       0        4           4  pix/2/0   8 of 16
                                pix/0-2/0-3                     1        0           0
                                cal/0/0-1                       1        0           0
         12       3   60.0000%  pix/2/0-3                       0        3           2  pix/2/0   6 of 12
                                pix/1/2-3                       0        1           0  pix/1/2    2 of 2
         24       0    0.0000%  none

      depth  events checked  samples in events  samples sent
          8               0                  0             0
         12               2                 52            16
         24               5                130            40
      """)
  })
}

test "masking a noisy link takes away its row" with scenarios {
  with_tool(() => {
    write_file("masked", "pix 0\npix/1/2 100\npix/2/0-1 100\npix/2 0.0  # masked\n")
    result = run_command("sweep 8 12 --timing-only --seed 7 {pixel_run} --occupancy masked")
    expect result == printed("""
      14 channels on 4 links, 5 collisions

      depth  missed  fraction  channels responsible  overwritten  no room  sole cause  noisiest    hits
          8       2  40.0000%  pix/0-2/0-3                     1        0           0
                               pix/1/2-3                       0        1           1  pix/1/2   2 of 2
                               cal/0/0-1                       1        0           0
         12       1  20.0000%  pix/1/2-3                       0        1           1  pix/1/2   2 of 2
      """)
  })
}

test "the seed chooses the hits, even with a trigger file" with scenarios {
  with_tool(() => {
    write_file("levels", "pix 50\n")
    events = "events 99 {pixel_run} --occupancy levels"
    expect run_command("{events} --seed 1") == run_command(events)
    expect run_command("{events} --seed 2").exit_code == 0
    expect run_command("{events} --seed 2") != run_command(events)
  })
}

test "an occupancy file leaves the random collisions and delays as they were" with scenarios {
  with_tool(() => {
    trace = "trace 999 --detector pixels --collisions 20 --seed 5"
    expect run_command(trace).stdout.count("accepted") == 20
    expect run_command("{trace} --occupancy noisy") == run_command(trace)
  })
}

test "a channel's hits don't depend on the rest of the detector" with scenarios {
  with_tool(() => {
    write_file("levels", "pix 50\n")
    write_file("larger", "new 2 1 8 8 0 0\npix 4 5 9 40 1 0\n")
    patterns = ["pixels", "larger"].map(parts => {
      given = "--detector {parts} --triggers pixel_triggers --occupancy levels"
      run_command("events 99 {given}").stdout
        .lines()
        .filter(line => line.contains(",pix/2/3,"))
        .flat_map(line => line.cut_last(',').1?.words().map(word => word == "-") else [])
    })

    expect patterns[0].size == 10 and patterns[0] == patterns[1]
  })
}

test "a trace stops with its last miss, even if another is decided in the same tick"
    with scenarios {
  with_tool(() => {
    expect run_command("trace 8 {cal_run} --misses 3") == printed("""
      collision,decision,verdict,buffer,sample
      10,12,accepted,,
      13,15,no_room,cal/0/0,14
      14,16,no_room,cal/0/1,15
      30,40,overwritten,cal/0/0,29
      """)
  })
}

test "a sweep that stops counts just the triggers that it handled" with scenarios {
  with_tool(() => {
    expect run_command("sweep 8 {cal_run} --misses 2") == printed("""
      2 channels on 1 link, 3 collisions

      depth  missed  fraction  channels responsible  overwritten  no room  sole cause
          8       2  66.6667%  cal/0/0-1                       0        2           2

      depth  events checked  samples in events  samples sent
          8               1                  6             6
      """)
  })
}

test "an event that's still being sent when the run stops is delivered whole" with scenarios {
  with_tool(() => {
    expect run_command("events 8 {cal_run} --misses 1") == printed("""
      collision,channel,first_tick,samples
      10,cal/0/0,9,82 218 162
      10,cal/0/1,9,94 179 182
      """)
  })
}

test "a sweep goes on until its last depth has enough, in whichever order they come"
    with scenarios {
  with_tool(() => {
    for depths in ["8 12", "12 8"] {
      lines = run_command("sweep {depths} {cal_run} --timing-only --misses 1").stdout
        .lines()
        .map(line => line.words().list().join(" "))
      expect lines[0] == "2 channels on 1 link, 4 collisions"
      expect lines[3..].sorted()
        == ["12 1 25.0000% cal/0/0-1 0 1 1", "8 3 75.0000% cal/0/0-1 1 2 3"]
    }
  })
}

test "a sweep that stops counts the hits of just the triggers that it handled" with scenarios {
  with_tool(() => {
    write_file("parts", "pix 2 4 6 8 1 1\n")
    write_file("times", "10 12\n13 15\n14 16\n30 32\n33 35\n34 36\n")
    write_file("levels", "pix 0\npix/1/2-3 100\n")
    given = "--detector parts --triggers times --occupancy levels"
    expect run_command("sweep 8 --timing-only {given} --misses 1") == printed("""
      8 channels on 2 links, 2 collisions

      depth  missed  fraction  channels responsible  overwritten  no room  sole cause  noisiest    hits
          8       1  50.0000%  pix/1/2-3                       0        1           1  pix/1/2   3 of 6
      """)
  })
}

test "--misses leaves the random collisions and delays as they were" with scenarios {
  with_tool(() => {
    trace = "trace 30 --detector cal --collisions 200 --spacing 4 --latency 1 --jitter 30"
    stopped = run_command("{trace} --misses 20").stdout
    whole = run_command(trace).stdout
    expect stopped.count("cal/") == 20 and stopped.size < whole.size and whole.starts_with(stopped)
  })
}
