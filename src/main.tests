// These tests run the real main on a simulated machine.
import server/scenarios { CommandResult, run_command }

fn with_tool(scene: fn()) { scenarios.run(main, autostart: false, scene) }

test "the options choose the stone" with scenarios {
  with_tool(() => {
    expect run_command("--seed 1") == run_command("--size small --seed 1")
    expect run_command("--seed 1") != run_command("--seed 2")
    expect run_command("--size medium").stdout.contains("Band 4 is the innermost")
  })
}

test "a wrong option is refused" with scenarios {
  with_tool(() => {
    for options in ["--size huge", "--seed -1", "--seed x", "extra"] {
      expect run_command(options).exit_code == 2
    }
  })
}

test "lines are answered until quit or the end of the input" with scenarios {
  with_tool(() => {
    expected = CommandResult {
      stdout: "{Session(:small, 1).greeting()}\n\nNo marks are wrong.\n\n",
    }

    for input in ["check", "check\r\n", "check\nquit\nhelp\n"] {
      expect run_command("--seed 1", input: input) == expected
    }
  })
}
