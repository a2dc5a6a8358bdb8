// Runs the real main on a simulated machine, and tests the plain use of each command. The tests in
// end_to_end/ use the same machine for the other topics.
import server/scenarios { CommandResult, run_command, start_command, write_file }
import ./signal { Source }

const files = [
  ("small", "fast 2 1 8 8 0 0\nslow 1 2 8 8 1 1\n"),
  ("small_triggers", "10 11\n11 12\n14 15\n30 36\n40 47\n50 51\n"),
  ("bad", "\nfast 2\n"),
  ("early", "5 5\n"),
  ("empty", ""),
  ("pixels", "pix 3 4 6 4 1 0\ncal 1 2 8 8 0 0\n"),
  ("pixel_triggers", "100 104\n102 106\n104 108\n120 130\n140 144\n"),
  ("noisy", "pix 0\npix/1/2 100\npix/2/0-1 100\n"),
  ("cal", "cal 1 2 8 8 1 1\n"),
  ("cal_triggers", "60 62\n10 12\n13 15\n14 16\n30 40\n38 40\n80 95\n"),
]

// At a depth of 7, these triggers overlap, run out of room and come too late.
pub const small_run = "--detector small --triggers small_triggers"

pub const pixel_run = "--detector pixels --triggers pixel_triggers"

pub const cal_run = "--detector cal --triggers cal_triggers"

pub fn with_tool(scene: fn()) {
  scenarios.run(main, autostart: false, files: files.map(file => (file.0, file.1.bytes)), scene)
}

pub fn printed(lines: Str) -> CommandResult { CommandResult { stdout: "{lines}\n" } }

pub fn too_short(depth: Int) -> Text {
  "readout: warning: the run is too short for depth {depth}, so its fraction may be too low\n"
}

pub fn ran_out(depth: Int) -> Text {
  "readout: warning: the triggers ran out before depth {depth} had enough misses\n"
}

test "a trace names a buffer for each refusal" with scenarios {
  // The slow link sends ticks 9 to 12 during ticks 11 to 18. Tick 13 would follow in 19 and 20, but
  // it's overwritten as 20 begins.
  with_tool(() => {
    expect run_command("trace 7 {small_run}") == printed("""
      collision,decision,verdict,buffer,sample
      10,11,accepted,,
      11,12,accepted,,
      14,15,no_room,slow/0/0,15
      30,36,overwritten,slow/0/0,29
      40,47,overwritten,fast/0/0,40
      50,51,accepted,,
      """)
  })
}

test "a trace names the lowest channel that lacks room" with scenarios {
  // Tick 11's sample would leave in tick 15 for channel 0, and in tick 16 for channel 1.
  with_tool(() => {
    write_file("lone_trigger", "10 11\n")
    for (depth, buffer) in [(4, "slow/0/0"), (5, "slow/0/1")] {
      expect run_command("trace {depth} --detector small --triggers lone_trigger")
        == printed("collision,decision,verdict,buffer,sample\n10,11,no_room,{buffer},11")
    }
  })
}

test "a sweep gives the fraction missed and the channels responsible" with scenarios {
  // The hardest trigger is the one at 47. Its last sample, from tick 41, leaves in tick 52.
  with_tool(() => {
    expect run_command("sweep 7 9 11 12 --timing-only {small_run}") == printed("""
      4 channels on 3 links, 6 collisions

      depth  missed  fraction  channels responsible  overwritten  no room  sole cause
          7       3  50.0000%  slow/0/0-1                      2        1           2
                               fast/0-1/0                      1        0           0
          9       3  50.0000%  slow/0/0-1                      0        3           3
         11       1  16.6667%  slow/0/1                        0        1           1
         12       0   0.0000%  none
      """)
  })
}

test "a run of over a million collisions has a fifth decimal place" with scenarios {
  with_tool(() => {
    write_file("parts", "cal 1 2 8 8 0 0\n")
    beam = "--spacing 1 --latency 1 --jitter 0 --collisions 1000002"
    expect run_command("sweep 4 --timing-only --detector parts {beam}") == printed("""
      2 channels on 1 link, 1,000,002 collisions

      depth   missed   fraction  channels responsible  overwritten  no room  sole cause
          4  500,000  49.99990%  cal/0/1                         0  500,000     500,000
      """)
  })
}

test "blame is ordered by both causes together, and ties by the detector's order" with scenarios {
  // The triggers come 3, 7 and 9 ticks late. Either cause alone would give another order.
  with_tool(() => {
    write_file("parts", "a 1 1 4 1 0 0\nb 1 1 1 9 3 0\nc 1 1 5 1 1 0\nd 1 1 4 1 0 0\n")
    write_file("times", "20 23\n40 47\n60 69\n")
    expect run_command("sweep 10 --timing-only --detector parts --triggers times") == printed("""
      4 channels on 4 links, 3 collisions

      depth  missed   fraction  channels responsible  overwritten  no room  sole cause
         10       3  100.0000%  c/0/0                           1        2           1
                                a/0/0                           0        2           0
                                b/0/0                           2        0           0
                                d/0/0                           0        2           0
      """)
  })
}

test "a full sweep adds what was sent, in which shared samples count once" with scenarios {
  // An event has 8 samples, and the first two events share 4.
  with_tool(() => {
    misses = run_command("sweep 7 12 --timing-only {small_run}").stdout
    expect run_command("sweep 7 12 {small_run}") == printed(
      misses + """

        depth  events checked  samples in events  samples sent
            7               3                 24            20
           12               6                 48            44
        """
    )
  })
}

test "an overwritten window is refused, even if all its samples were already sent" with scenarios {
  with_tool(() => {
    write_file("parts", "cal 1 1 16 16 2 2\n")
    write_file("times", "10 12\n16 18\n13 30\n10 38\n")
    expect run_command("sweep 30 31 --detector parts --triggers times") == printed("""
      1 channel on 1 link, 4 collisions

      depth  missed  fraction  channels responsible  overwritten  no room  sole cause
         30       1  25.0000%  cal/0/0                         1        0           1
         31       0   0.0000%  none

      depth  events checked  samples in events  samples sent
         30               3                 15            11
         31               4                 20            11
      """)
  })
}

test "events lists each accepted window from every channel" with scenarios {
  var expected = "collision,channel,first_tick,samples"
  for collision in [10, 11, 50] {
    for link in 0..2 {
      sample = Source { link, bits: 8 }.sample(collision, 0)
      expected.add("\n{collision},fast/{link}/0,{collision},{sample}")
    }

    for channel in 0..2 {
      samples =
        [-1, 0, 1].map(at => "{Source { link: 2, bits: 8 }.sample(collision + at, channel)}")
      expected.add("\n{collision},slow/0/{channel},{collision - 1},{samples.join(" ")}")
    }
  }

  with_tool(() => {
    expect run_command("events 7 {small_run}") == printed(expected)
  })
}

test "a repeated collision makes two events, and a window can begin before tick 0" with scenarios {
  with_tool(() => {
    write_file("parts", "cal 1 2 8 16 2 1\n")
    write_file("times", "0 1\n0 3\n")
    expect run_command("events 8 --detector parts --triggers times") == printed("""
      collision,channel,first_tick,samples
      0,cal/0/0,-2,237 23 0 170
      0,cal/0/1,-2,226 109 0 134
      0,cal/0/0,-2,237 23 0 170
      0,cal/0/1,-2,226 109 0 134
      """)
  })
}

test "the options for random triggers are used" with scenarios {
  with_tool(() => {
    beam = "trace 99 --detector small --collisions 2"
    expect run_command("{beam} --spacing 1 --latency 5 --jitter 0") == printed("""
      collision,decision,verdict,buffer,sample
      1,6,accepted,,
      2,7,accepted,,
      """)
    expect run_command("{beam} --seed 1") == run_command(beam)
    expect run_command("{beam} --seed 2") != run_command(beam)
  })
}

test "the defaults are those that --help gives" with scenarios {
  with_tool(() => {
    help = run_command("--help").stdout.words().list().join(" ")
    for default in [20_000, 400, 100, 20, 1] { expect help.contains("(default: {default})") }
    given = "--spacing 400 --latency 100 --jitter 20 --seed 1"
    expect run_command("trace 208 --collisions 50")
      == run_command("trace 208 --collisions 50 {given}")
    expect run_command("sweep 1 --timing-only").stdout
      .starts_with("4,096 channels on 43 links, 20,000 collisions\n")
  })
}

test "a comment ends with its line, even if lines end in a bare CR" with scenarios {
  with_tool(() => {
    write_file("parts", "fast 2 1 8 8 0 0 # inner\rslow 1 2 8 8 1 1 # outer\r")
    write_file("times", "10 11 # a burst\r11 12\r14 15\r")
    expect run_command("trace 7 --detector parts --triggers times") == printed("""
      collision,decision,verdict,buffer,sample
      10,11,accepted,,
      11,12,accepted,,
      14,15,no_room,slow/0/0,15
      """)
  })
}

test "files can end their lines in different ways, and go up to the last tick" with scenarios {
  with_tool(() => {
    write_file("parts", "fast 2 1 8 8 0 0 # inner\rslow 1 2 8 8 1 1 # outer\r")
    last = 1_000_000_000_000_000_000
    write_file("times", "10 11 # a burst\r\n11 12\r\n15 16\r\n{last - 1} {last}")
    trace = printed("""
      collision,decision,verdict,buffer,sample
      10,11,accepted,,
      11,12,accepted,,
      15,16,no_room,slow/0/0,16
      999999999999999999,1000000000000000000,accepted,,
      """)
    expect run_command("trace 7 --detector parts --triggers times --misses 2")
      == CommandResult { ..trace, stderr: ran_out(7) }
  })
}

test "a reader that goes away ends the tool with 141" with scenarios {
  with_tool(() => {
    process = start_command("trace 7 {small_run}")
    process.close_output()
    expect process.wait_for_exit(1m) == 141
  })
}
