// Tests where --misses stops each command.
import server/scenarios { run_command, write_file }
import ../main { cal_run, printed, with_tool }

test "a trace stops with its last miss, even if another is decided in the same tick"
    with scenarios {
  with_tool(() => {
    expect run_command("trace 8 {cal_run} --misses 3") == printed("""
      collision,decision,verdict,buffer,sample
      10,12,accepted,,
      13,15,no_room,cal/0/0,14
      14,16,no_room,cal/0/1,15
      30,40,overwritten,cal/0/0,29
      """)
  })
}

test "a sweep that stops counts just the triggers that it handled" with scenarios {
  with_tool(() => {
    expect run_command("sweep 8 {cal_run} --misses 2") == printed("""
      2 channels on 1 link, 3 collisions

      depth  missed  fraction  channels responsible  overwritten  no room  sole cause
          8       2  66.6667%  cal/0/0-1                       0        2           2

      depth  events checked  samples in events  samples sent
          8               1                  6             6
      """)
  })
}

test "an event that's still being sent when the run stops is delivered whole" with scenarios {
  with_tool(() => {
    expect run_command("events 8 {cal_run} --misses 1") == printed("""
      collision,channel,first_tick,samples
      10,cal/0/0,9,82 218 162
      10,cal/0/1,9,94 179 182
      """)
  })
}

test "a sweep goes on until its last depth has enough, in whichever order they come"
    with scenarios {
  with_tool(() => {
    for depths in ["8 12", "12 8"] {
      lines = run_command("sweep {depths} {cal_run} --timing-only --misses 1").stdout
        .lines()
        .map(line => line.words().list().join(" "))
      expect lines[0] == "2 channels on 1 link, 4 collisions"
      expect lines[3..].sorted()
        == ["12 1 25.0000% cal/0/0-1 0 1 1", "8 3 75.0000% cal/0/0-1 1 2 3"]
    }
  })
}

test "a depth that's given twice has its rows twice" with scenarios {
  with_tool(() => {
    expect run_command("sweep 8 12 8 {cal_run} --misses 1") == printed("""
      2 channels on 1 link, 4 collisions

      depth  missed  fraction  channels responsible  overwritten  no room  sole cause
          8       3  75.0000%  cal/0/0-1                       1        2           3
         12       1  25.0000%  cal/0/0-1                       0        1           1
          8       3  75.0000%  cal/0/0-1                       1        2           3

      depth  events checked  samples in events  samples sent
          8               1                  6             6
         12               3                 18            14
          8               1                  6             6
      """)
  })
}

test "a sweep that stops counts the hits of just the triggers that it handled" with scenarios {
  with_tool(() => {
    write_file("parts", "pix 2 4 6 8 1 1\n")
    write_file("times", "10 12\n13 15\n14 16\n30 32\n33 35\n34 36\n")
    write_file("levels", "pix 0\npix/1/2-3 100\n")
    given = "--detector parts --triggers times --occupancy levels"
    expect run_command("sweep 8 --timing-only {given} --misses 1") == printed("""
      8 channels on 2 links, 2 collisions

      depth  missed  fraction  channels responsible  overwritten  no room  sole cause  noisiest    hits
          8       1  50.0000%  pix/1/2-3                       0        1           1  pix/1/2   3 of 6
      """)
  })
}

test "--misses leaves the random collisions and delays as they were" with scenarios {
  with_tool(() => {
    trace = "trace 30 --detector cal --collisions 200 --spacing 4 --latency 1 --jitter 30"
    stopped = run_command("{trace} --misses 20").stdout
    whole = run_command(trace).stdout
    expect stopped.count("cal/") == 20 and stopped.size < whole.size and whole.starts_with(stopped)
  })
}
