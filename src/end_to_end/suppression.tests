// Tests what --occupancy does to each command.
import server/scenarios { run_command, write_file }
import ../main { pixel_run, printed, with_tool }

test "events prints - for an empty sample" with scenarios {
  with_tool(() => {
    write_file("parts", "pix 2 2 8 9 1 1\ncal 1 1 12 12 0 1\n")
    write_file("times", "100 105\n101 106\n")
    write_file("levels", "pix 0\npix/1/0 100  # noisy\n")
    expect run_command("events 32 --detector parts --triggers times --occupancy levels")
      == printed("""
        collision,channel,first_tick,samples
        100,pix/0/0,99,- - -
        100,pix/0/1,99,- - -
        100,pix/1/0,99,254 107 82
        100,pix/1/1,99,- - -
        100,cal/0/0,100,845 2022
        101,pix/0/0,100,- - -
        101,pix/0/1,100,- - -
        101,pix/1/0,100,107 82 198
        101,pix/1/1,100,- - -
        101,cal/0/0,101,2022 2085
        """)
  })
}

test "a trace names the lowest link at fault" with scenarios {
  with_tool(() => {
    expect run_command("trace 12 {pixel_run} --occupancy noisy") == printed("""
      collision,decision,verdict,buffer,sample
      100,104,accepted,,
      102,106,no_room,pix/2/0,101
      104,108,no_room,pix/2/0,104
      120,130,no_room,pix/1/2,119
      140,144,accepted,,
      """)
  })
}

test "a trace can name an empty sample that waits too long" with scenarios {
  with_tool(() => {
    write_file("parts", "pix 1 2 7 2 0 0\n")
    write_file("times", "100 101\n94 102\n95 102\n98 102\n99 102\n")
    write_file("levels", "pix/0/0 0\npix/0/1 100\n")
    expect run_command("trace 10 --detector parts --triggers times --occupancy levels")
      == printed("""
        collision,decision,verdict,buffer,sample
        100,101,accepted,,
        94,102,no_room,pix/0/0,94
        95,102,no_room,pix/0/1,95
        98,102,no_room,pix/0/1,98
        99,102,accepted,,
        """)
  })
}

test "a sweep has a row for each link that lacked room, with its noisiest channel" with scenarios {
  with_tool(() => {
    expect run_command("sweep 8 12 24 {pixel_run} --occupancy noisy") == printed("""
      14 channels on 4 links, 5 collisions

      depth  missed   fraction  channels responsible  overwritten  no room  sole cause  noisiest     hits
          8       5  100.0000%  pix/2/0-3                       0        4           4  pix/2/0   8 of 16
                                pix/0-2/0-3                     1        0           0
                                cal/0/0-1                       1        0           0
         12       3   60.0000%  pix/2/0-3                       0        3           2  pix/2/0   6 of 12
                                pix/1/2-3                       0        1           0  pix/1/2    2 of 2
         24       0    0.0000%  none

      depth  events checked  samples in events  samples sent
          8               0                  0             0
         12               2                 52            16
         24               5                130            40
      """)
  })
}

test "the noisiest channel is the lowest on a tie, and overlapping windows count whole"
    with scenarios {
  with_tool(() => {
    write_file("parts", "pix 2 4 6 4 1 2\n")
    write_file("times", "10 12\n11 13\n12 14\n12 15\n13 15\n14 16\n40 42\n")
    write_file("levels", "pix 0\npix/1/1 100\npix/1/3 100\n")
    result = run_command("sweep 16 --detector parts --triggers times --occupancy levels")
    expect result == printed("""
      8 channels on 2 links, 7 collisions

      depth  missed  fraction  channels responsible  overwritten  no room  sole cause  noisiest      hits
         16       5  71.4286%  pix/1/0-3                       0        5           5  pix/1/1   20 of 40

      depth  events checked  samples in events  samples sent
         16               2                 64            16
      """)
  })
}

test "masking a noisy link takes away its row" with scenarios {
  with_tool(() => {
    write_file("masked", "pix 0\npix/1/2 100\npix/2/0-1 100\npix/2 0.0  # masked\n")
    result = run_command("sweep 8 12 --timing-only --seed 7 {pixel_run} --occupancy masked")
    expect result == printed("""
      14 channels on 4 links, 5 collisions

      depth  missed  fraction  channels responsible  overwritten  no room  sole cause  noisiest    hits
          8       2  40.0000%  pix/0-2/0-3                     1        0           0
                               pix/1/2-3                       0        1           1  pix/1/2   2 of 2
                               cal/0/0-1                       1        0           0
         12       1  20.0000%  pix/1/2-3                       0        1           1  pix/1/2   2 of 2
      """)
  })
}

test "the seed chooses the hits, even with a trigger file" with scenarios {
  with_tool(() => {
    write_file("levels", "pix 50\n")
    events = "events 99 {pixel_run} --occupancy levels"
    expect run_command("{events} --seed 1") == run_command(events)
    expect run_command("{events} --seed 2").exit_code == 0
    expect run_command("{events} --seed 2") != run_command(events)
  })
}

test "an occupancy file leaves the random collisions and delays as they were" with scenarios {
  with_tool(() => {
    trace = "trace 999 --detector pixels --collisions 20 --seed 5"
    expect run_command(trace).stdout.count("accepted") == 20
    expect run_command("{trace} --occupancy noisy") == run_command(trace)
  })
}

test "a channel's hits don't depend on the rest of the detector" with scenarios {
  with_tool(() => {
    write_file("levels", "pix 50\n")
    write_file("larger", "new 2 1 8 8 0 0\npix 4 5 9 40 1 0\n")
    patterns = ["pixels", "larger"].map(parts => {
      given = "--detector {parts} --triggers pixel_triggers --occupancy levels"
      run_command("events 99 {given}").stdout
        .lines()
        .filter(line => line.contains(",pix/2/3,"))
        .flat_map(line => line.cut_last(',').1?.words().map(word => word == "-") else [])
    })

    expect patterns[0].size == 10 and patterns[0] == patterns[1]
  })
}
