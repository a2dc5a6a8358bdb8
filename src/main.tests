// These tests run the real main on a simulated machine.
import server/scenarios { CommandResult, run_command, start_command }
import ./signal { Source }

const files = [
  ("small", "fast 2 1 8 8 0 0\nslow 1 2 8 8 1 1\n"),
  ("six", "10 11\n11 12\n14 15\n30 36\n40 47\n50 51\n"),
  ("bad", "\nfast 2\n"),
  ("early", "5 5\n"),
  ("empty", ""),
]

// At a depth of 7, these triggers overlap, run out of room and come too late.
const small_run = "--detector small --triggers six"

fn with_tool(scene: fn()) {
  scenarios.run(main, autostart: false, files: files.map(file => (file.0, file.1.bytes)), scene)
}

fn printed(lines: Str) -> CommandResult { CommandResult { stdout: "{lines}\n" } }

fn refused(message: Str) -> CommandResult {
  CommandResult { exit_code: 2, stderr: "readout: {message}\n" }
}

test "a trace names a buffer for each refusal" with scenarios {
  // The slow link sends ticks 9 to 12 during ticks 11 to 18. Tick 13 would follow in 19 and 20, but
  // it's overwritten as 20 begins.
  with_tool(() => {
    expect run_command("trace 7 {small_run}") == printed("""
      collision,decision,verdict,buffer,sample
      10,11,accepted,,
      11,12,accepted,,
      14,15,no_room,slow/0/0,15
      30,36,overwritten,slow/0/0,29
      40,47,overwritten,fast/0/0,40
      50,51,accepted,,
      """)
  })
}

test "a sweep gives the fraction missed and the channels responsible" with scenarios {
  // The hardest trigger is the one at 47. Its last sample, from tick 41, leaves in tick 52.
  with_tool(() => {
    expect run_command("sweep 7 9 11 12 --timing-only {small_run}") == printed("""
      4 channels on 3 links, 6 collisions

      depth  missed  fraction  channels responsible  overwritten  no room  sole cause
          7       3  50.0000%  slow/0/0-1                      2        1           2
                               fast/0-1/0                      1        0           0
          9       3  50.0000%  slow/0/0-1                      0        3           3
         11       1  16.6667%  slow/0/1                        0        1           1
         12       0   0.0000%  none
      """)
  })
}

test "a full sweep adds what was sent, in which shared samples count once" with scenarios {
  // An event has 8 samples, and the first two events share 4.
  with_tool(() => {
    misses = run_command("sweep 7 12 --timing-only {small_run}").stdout
    expect run_command("sweep 7 12 {small_run}") == printed(
      misses + """

        depth  events checked  samples in events  samples sent
            7               3                 24            20
           12               6                 48            44
        """
    )
  })
}

test "events lists each accepted window from every channel" with scenarios {
  var expected = "collision,channel,first_tick,samples"
  for collision in [10, 11, 50] {
    for link in 0..2 {
      sample = Source { link, bits: 8 }.sample(collision, 0)
      expected.add("\n{collision},fast/{link}/0,{collision},{sample}")
    }

    for channel in 0..2 {
      samples =
        [-1, 0, 1].map(at => "{Source { link: 2, bits: 8 }.sample(collision + at, channel)}")
      expected.add("\n{collision},slow/0/{channel},{collision - 1},{samples.join(" ")}")
    }
  }

  with_tool(() => {
    expect run_command("events 7 {small_run}") == printed(expected)
  })
}

test "the options for random triggers are used" with scenarios {
  with_tool(() => {
    beam = "trace 99 --detector small --collisions 2"
    expect run_command("{beam} --spacing 1 --latency 5 --jitter 0") == printed("""
      collision,decision,verdict,buffer,sample
      1,6,accepted,,
      2,7,accepted,,
      """)
    expect run_command("{beam} --seed 1") == run_command(beam)
    expect run_command("{beam} --seed 2") != run_command(beam)
  })
}

test "the defaults are those that --help gives" with scenarios {
  with_tool(() => {
    help = run_command("--help").stdout.words().list().join(" ")
    for default in [20_000, 400, 100, 20, 1] { expect help.contains("(default: {default})") }
    given = "--spacing 400 --latency 100 --jitter 20 --seed 1"
    expect run_command("trace 208 --collisions 50")
      == run_command("trace 208 --collisions 50 {given}")
    expect run_command("sweep 1 --timing-only").stdout
      .starts_with("4,096 channels on 43 links, 20,000 collisions\n")
  })
}

test "a bad file is refused" with scenarios {
  with_tool(() => {
    expect run_command("trace 7 --detector x") == refused("x: no such file or folder")
    expect run_command("trace 7 --detector empty") == refused("empty: it has no parts")
    expect run_command("trace 7 --detector bad")
      == refused("bad:2: expected: name links channels bits rate before after")
    expect run_command("trace 7 --triggers bad")
      == refused("bad:2: collision must be a whole number from 0 to 1,000,000,000,000,000,000")
  })
}

test "a decision can't come before its window is stored" with scenarios {
  with_tool(() => {
    expect run_command("trace 7 --latency 22")
      == refused("--latency must be at least 23, for every window to be stored")
    expect run_command("trace 7 --latency 23 --collisions 1").exit_code == 0
    expect run_command("trace 7 --detector small --triggers early")
      == refused("early:1: the decision comes before tick 6, when its window ends")
  })
}

test "a bad command line is refused" with scenarios {
  with_tool(() => {
    for option in ["collisions", "spacing", "latency", "jitter", "seed"] {
      expect run_command("trace 7 {small_run} --{option} 1")
        == refused("--triggers can't be used with the options for random triggers")
    }

    for arguments in [
      "",
      "sweep",
      "trace",
      "trace 0",
      "trace 7 --spacing 0.9",
      "trace 7 --spacing nan",
    ] {
      result = run_command(arguments)
      expect result.exit_code == 2 and result.stdout == ""
    }
  })
}

test "a reader that goes away ends the tool with 141" with scenarios {
  with_tool(() => {
    process = start_command("trace 7 {small_run}")
    process.close_output()
    expect process.wait_for_exit(1m) == 141
  })
}
