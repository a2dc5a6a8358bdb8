// Tests the warnings that a run was too short, and that its triggers ran out.
import random
import server/scenarios { CommandResult, run_command, write_file }
import ../main { cal_run, printed, ran_out, too_short, with_tool }

// The tick in which a trace's last trigger was decided.
fn last_decision(trace: Str) -> Int {
  trace.lines().last()?.split(',').get(1)?.to_int() else panic("a trace has a trigger")
}

test "a sweep that ends before its rings have filled gives a warning" with scenarios {
  with_tool(() => {
    whole = printed("""
      4,096 channels on 43 links, 20,000 collisions

       depth  missed  fraction  channels responsible  overwritten  no room  sole cause
      262144       0   0.0000%  none
      """)
    expect run_command("sweep 262144 --timing-only --spacing 80")
      == CommandResult { ..whole, stderr: too_short(262144) }

    stopped = printed("""
      4,096 channels on 43 links, 1,195 collisions

      depth  missed  fraction  channels responsible  overwritten  no room  sole cause
      32768     100   8.3682%  endcap/0/0-127                  0      100         100
      """)
    expect run_command("sweep 32768 --timing-only --spacing 50 --collisions 1000000 --misses 100")
      == CommandResult { ..stopped, stderr: too_short(32768) }

    jittery = "sweep 100000 --timing-only --jitter 200000 --collisions 1000000 --misses 100"
    expect run_command(jittery).stderr == too_short(100000)
  })
}

test "a run is long enough from tick 100 * (depth + jitter)" with scenarios {
  with_tool(() => {
    write_file("parts", "cal 1 2 8 8 0 0\n")

    // The last trigger is decided in the tick after the number of collisions.
    command = "sweep 3 4 --detector parts --spacing 1 --latency 1 --jitter 0 --collisions"
    tables = printed("""
      2 channels on 1 link, 398 collisions

      depth  missed  fraction  channels responsible  overwritten  no room  sole cause
          3     199  50.0000%  cal/0/1                         0      199         199
          4     198  49.7487%  cal/0/1                         0      198         198

      depth  events checked  samples in events  samples sent
          3             199                398           398
          4             200                400           400
      """)
    expect run_command("{command} 398") == CommandResult { ..tables, stderr: too_short(4) }
    expect run_command("{command} 399").stderr == ""
    expect run_command("{command} 298").stderr == too_short(3) + too_short(4)
  })
}

test "one tick decides whether a run is too short, whatever its jitter" (seed: Int, jitter: u8)
    with scenarios {
  given = "--detector cal --collisions 20 --spacing 2 --jitter {jitter} --seed {seed}"
  with_tool(() => {
    end = last_decision(run_command("trace 9 {given} --latency 1").stdout)
    latency = 1 + 100 * (9 + Int(jitter)) - end
    expect run_command("sweep 9 {given} --latency {latency}").stderr == ""
    expect run_command("sweep 9 {given} --latency {latency - 1}").stderr == too_short(9)
  })
}

test "if the triggers run out first, the output is as it is without --misses" with scenarios {
  with_tool(() => {
    tables = printed("""
      2 channels on 1 link, 7 collisions

      depth  missed  fraction  channels responsible  overwritten  no room  sole cause
          8       4  57.1429%  cal/0/0-1                       2        2           4
         12       2  28.5714%  cal/0/0-1                       1        1           2

      depth  events checked  samples in events  samples sent
          8               3                 18            18
         12               5                 30            26
      """)
    expect run_command("sweep 8 12 {cal_run} --misses 5")
      == CommandResult { ..tables, stderr: ran_out(8) + ran_out(12) }

    // In the first, only one of the depths has enough.
    for (command, depth) in [("sweep 8 99", 99), ("trace 12", 12), ("events 12", 12)] {
      expect run_command("{command} {cal_run} --misses 3")
        == CommandResult { ..run_command("{command} {cal_run}"), stderr: ran_out(depth) }
    }

    expect run_command("sweep 1 --timing-only --misses 20001")
      == CommandResult { ..run_command("sweep 1 --timing-only"), stderr: ran_out(1) }
  })
}

test "each command says if the triggers ran out, unless the last one gave it enough"
    with scenarios {
  with_tool(() => {
    // The second and third of these triggers are missed.
    for command in ["trace", "events", "sweep"] {
      short = if command == "sweep" { too_short(208) } else { "" }
      whole = run_command("{command} 208 --collisions 3")
      expect run_command("{command} 208 --collisions 3 --misses 5")
        == CommandResult { stdout: whole.stdout, stderr: short + ran_out(208) }
      expect run_command("{command} 208 --collisions 3 --misses 2").stderr == short
    }
  })
}

test "a file's triggers can run out too" with scenarios {
  with_tool(() => {
    write_file("times", "10 12\n13 15\n30 40\n60 62\n")
    events = printed("""
      collision,channel,first_tick,samples
      10,cal/0/0,9,82 218 162
      10,cal/0/1,9,94 179 182
      60,cal/0/0,59,123 20 104
      60,cal/0/1,59,83 82 1
      """)
    expect run_command("events 8 --detector cal --triggers times --misses 3")
      == CommandResult { ..events, stderr: ran_out(8) }

    tables = printed("""
      2 channels on 1 link, 4 collisions

      depth  missed  fraction  channels responsible  overwritten  no room  sole cause
          8       2  50.0000%  cal/0/0-1                       1        1           2
         24       0   0.0000%  none

      depth  events checked  samples in events  samples sent
          8               2                 12            12
         24               4                 24            24
      """)
    expect run_command("sweep 8 24 --detector cal --triggers times --misses 2")
      == CommandResult { ..tables, stderr: ran_out(24) }
  })
}

test "a random run warns of just the depths that it has too few ticks or misses for" (seed: Int)
    with scenarios {
  var rng = random.new(seed)
  depths = List.filled_by(rng.between(1, 4), _ => rng.between(3, 9))
  jitter = rng.below(4)
  enough = if rng.chance(0.5) { rng.between(1, 12) } else { 0 }
  stop = if enough > 0 { " --misses {enough}" } else { "" }
  beam = "--collisions {rng.between(1, 150)} --spacing 10 --latency 1 --jitter {jitter}"
  given = "--detector cal {beam} --seed {seed}{stop}"
  command = "sweep {depths.map(depth => "{depth}").join(" ")} {given}"
  with_tool(() => {
    // A sweep ends where the longest of its depths' traces does.
    traces = depths.map(depth => run_command("trace {depth} {given}"))
    end = traces.map(trace => last_decision(trace.stdout)).max() else panic("there is a depth")
    short = depths.filter(depth => end < 100 * (depth + jitter)).map(too_short)
    lacking = List.filled_by(depths.size, index => {
      if traces[index].stdout.count("cal/") < enough { ran_out(depths[index]) } else { "" }
    })

    for result in [run_command(command), run_command("{command} --timing-only")] {
      expect result.exit_code == 0 and result.stderr == (short + lacking).join("")
    }

    expect traces.map(trace => trace.stderr) == lacking
    expect run_command("events {depths[0]} {given}").stderr == lacking[0]
  })
}
