// These tests run the real main on a simulated machine.
import server/scenarios { CommandResult, run_command }

fn with_tool(scene: fn()) {
  files = [("small", "fast 2 1 8 8 0 0\nslow 1 2 8 8 1 1\n"), ("bad", "\nfast 2\n"), ("empty", "")]
  scenarios.run(main, autostart: false, files: files.map(x => (x.0, x.1.bytes)), scene)
}

fn refused(message: Str) -> CommandResult {
  CommandResult { exit_code: 2, stderr: "readout: {message}\n" }
}

test "it reads the detector that's named, or else the example" with scenarios {
  with_tool(() => {
    expect run_command("") == CommandResult { stdout: "4096 channels on 43 links\n" }
    expect run_command("--detector small") == CommandResult { stdout: "4 channels on 3 links\n" }
  })
}

test "a bad detector file is refused" with scenarios {
  with_tool(() => {
    expect run_command("--detector x") == refused("x: no such file or folder")
    expect run_command("--detector empty") == refused("empty: it has no parts")
    expect run_command("--detector bad")
      == refused("bad:2: expected: name links channels bits rate before after")
  })
}
