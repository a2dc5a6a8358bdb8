// Tests the command lines and files that the tool refuses.
import server/scenarios { CommandResult, run_command, write_file }
import ../main { pixel_run, small_run, with_tool }

fn refused(message: Str) -> CommandResult {
  CommandResult { exit_code: 2, stderr: "readout: {message}\n" }
}

test "a bad command line is refused" with scenarios {
  with_tool(() => {
    for option in ["collisions", "spacing", "latency", "jitter", "seed"] {
      expect run_command("trace 7 {small_run} --{option} 1")
        == refused("--triggers can't be used with the options for random triggers")
    }

    for arguments in [
      "",
      "sweep",
      "trace",
      "trace 0",
      "trace 7 --spacing 0.9",
      "trace 7 --spacing nan",
    ] {
      result = run_command(arguments)
      expect result.exit_code == 2 and result.stdout == ""
    }
  })
}

test "a seed can't go with a trigger file unless there's an occupancy file" with scenarios {
  with_tool(() => {
    write_file("parts", "fast 2 1 8 8 0 0\nslow 1 2 8 8 1 3\n")
    write_file("times", "10 13\n")
    expect run_command("sweep 16 --detector parts --triggers times --seed 2")
      == refused("--triggers can't be used with the options for random triggers")
  })
}

test "an occupancy file lets no random option but the seed go with a trigger file" with scenarios {
  with_tool(() => {
    write_file("levels", "pix 50\n")
    for option in ["collisions", "spacing", "latency", "jitter"] {
      expect run_command("events 99 {pixel_run} --occupancy levels --{option} 1")
        == refused("--triggers can't be used with the options for random triggers")
    }
  })
}

test "an option can't be repeated, even with the same value, but a depth can" with scenarios {
  with_tool(() => {
    write_file("a.txt", "endcap 1\n")
    write_file("b.txt", "tracker 1\n")
    write_file("late", "100 200\n")
    for (option, first, second) in [
      ("--detector", "cal", "cal"),
      ("--occupancy", "a.txt", "b.txt"),
      ("--triggers", "late", "late"),
      ("--misses", "1", "2"),
      ("--collisions", "3", "3"),
      ("--spacing", "400", "40"),
      ("--latency", "100", "100"),
      ("--jitter", "0", "1"),
      ("--seed", "1", "1"),
    ] {
      for arguments in [
        "sweep 8 {option} {first} {option} {second}",
        "{option} {first} trace 8 {option} {second}",
        "{option}={first} {option} {second} events 8",
      ] {
        result = run_command(arguments)
        expect result.exit_code == 2 and result.stdout == ""
        expect result.stderr.starts_with("readout: {option} was given twice")
      }
    }

    expect run_command("sweep 12 12 --timing-only {small_run}").stdout.count("none") == 2
  })
}

test "each number on the command line is checked at both ends of its range" with scenarios {
  with_tool(() => {
    for (start, low, high) in [
      ("trace --collisions 1", 1, 100_000_000),
      ("trace 7 --collisions 1 --spacing", 1, 10_000_000),
      ("trace 7 --collisions 1 --latency", 23, 100_000_000),
      ("trace 7 --collisions 1 --jitter", 0, 100_000_000),
      ("trace 7 --collisions 1 --misses", 1, 1_000_000_000),
    ] {
      codes = [low - 1, low, high, high + 1].map(value => run_command("{start} {value}").exit_code)
      expect codes == [2, 0, 0, 2]
    }

    for count in [0, 1_000_000_001] {
      expect run_command("trace 7 --collisions {count}").exit_code == 2
    }
  })
}

test "a bad file is refused" with scenarios {
  with_tool(() => {
    expect run_command("trace 7 --detector x") == refused("x: no such file or folder")
    expect run_command("trace 7 --detector empty") == refused("empty: it has no parts")
    expect run_command("trace 7 --detector bad")
      == refused("bad:2: expected: name links channels bits rate before after")
    expect run_command("trace 7 --triggers bad")
      == refused("bad:2: collision must be a whole number from 0 to 1,000,000,000,000,000,000")
  })
}

test "a bad occupancy file is refused" with scenarios {
  with_tool(() => {
    for (command, text, message) in [
      ("sweep", "pix 2.5\npix/1-3/0 40\n", "levels:2: pix has no link 3, since its last is 2"),
      ("trace", "pix 100.5\n", "levels:1: a percentage is from 0 to 100, with up to four decimals"),
      ("events", "pix/0 1\npix/1/0-1 1\npix/2 1\n", "levels: no line covers pix/1/2"),
      ("trace", "# pix 1\n", "levels: it has no lines"),
    ] {
      write_file("levels", text)
      expect run_command("{command} 12 {pixel_run} --occupancy levels") == refused(message)
    }

    expect run_command("trace 12 --occupancy x") == refused("x: no such file or folder")
  })
}

test "a decision can't come before its window is stored" with scenarios {
  with_tool(() => {
    expect run_command("trace 7 --latency 22")
      == refused("--latency must be at least 23, for every window to be stored")
    expect run_command("trace 7 --latency 23 --collisions 1").exit_code == 0
    expect run_command("trace 7 --detector small --triggers early")
      == refused("early:1: the decision comes before tick 6, when its window ends")
  })
}

test "a decision has to wait for the part whose window ends last" with scenarios {
  with_tool(() => {
    write_file("parts", "fast 2 1 8 8 0 0\nslow 1 2 8 8 1 3\n")
    write_file("times", "10 13\n20 22\n")
    expect run_command("trace 16 --detector parts --triggers times")
      == refused("times:2: the decision comes before tick 23, when its window ends")
  })
}

test "bad input is still refused with --misses" with scenarios {
  with_tool(() => {
    for count in ["0", "-1", "1.5", "1e3", "many"] {
      result = run_command("sweep 256 --misses {count}")
      expect result.exit_code == 2 and result.stdout == "" and result.stderr.contains("--misses")
    }

    write_file("times", "30 40\n60 62\n80 soon\n")
    expect run_command("trace 8 --detector cal --triggers times --misses 1")
      == refused("times:3: decision must be a whole number from 0 to 1,000,000,000,000,000,000")
  })
}
