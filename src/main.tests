// These tests run the real main on a simulated machine.
import server/scenarios { CommandResult, becomes_true, run_command, start_command }

fn with_tool(scene: fn()) { scenarios.run(main, autostart: false, scene) }

test "the options choose the stone" with scenarios {
  with_tool(() => {
    expect run_command("--seed 1") == run_command("--size small --seed 1")
    expect run_command("--seed 1") != run_command("--seed 2")
    expect run_command("--size medium").stdout.contains("Band 4 is the innermost")
  })
}

test "a wrong option is refused" with scenarios {
  with_tool(() => {
    for options in ["--size huge", "--seed -1", "--seed x", "extra"] {
      expect run_command(options).exit_code == 2
    }
  })
}

test "lines are answered until quit or the end of the input" with scenarios {
  with_tool(() => {
    expected = CommandResult {
      stdout: "{Session(:small, 1).greeting()}\n\nNo marks are wrong.\n\n",
    }

    for input in ["check", "check\r\n", "check\nquit\nhelp\n"] {
      expect run_command("--seed 1", input: input) == expected
    }
  })
}

const first_slice = """
                   ::::::
                 ::::::::::
               ::::██████::::
             ::::██████████::::
           ::::████░░░░░░████::::
         ::::████░░░░░░░░░░████::::
       ::::████░░░********░░░████::::
      ::::████░░░░********░░░░████::::
      ::::████░░░░********░░░░████::::
     ::::████░░░░**********░░░░████::::
   ::::████░░░****************░░░████::::
  ::::████░░░░****************░░░░████::::
     ::::████░░░░░░░░░░░░░░░░░░████::::
       ::::████░░░░░░░░░░░░░░████::::
         ::::██████████████████::::
           ::::██████████████::::
             ::::::::::::::::::
               ::::::::::::::
  """

test "a finished puzzle prints as a slice, in color only where that's wanted" with scenarios {
  with_tool(() => {
    moves = "hollow d3+2 e3+2 c5+2 d5+2 e5+2 f5+2\nrock rest\n"
    plain = run_command("--seed 1", input: moves).stdout
    expect plain.ends_with("{first_slice}\n\nSolved! Type new for another stone, or quit.\n\n")
    expect not plain.contains("\u{1b}")
    expect run_command("--seed 1 --color on", input: moves).stdout.contains("\u{1b}[38;5;")
    expect run_command("--seed 1", input: "reveal").stdout.ends_with("{first_slice}\n\n")
  })
}

test "at a terminal, each line is answered as it's typed, in color" with scenarios {
  with_tool(() => {
    process = start_command("--seed 1", has_terminal: true)
    expect becomes_true(1s, () => process.terminal_output().contains("57 left to mark"))
    process.type_text("reveal\n")
    expect becomes_true(1s, () => process.terminal_output().contains("\u{1b}[38;5;"))
    process.type_text("quit\n")
    expect process.wait_for_exit(1s) == 0
  })
}

test "NO_COLOR turns the color off at a terminal, and --color overrides both" with scenarios {
  with_tool(() => {
    for (command_line, is_colored) in [
      ("NO_COLOR=1 --seed 1", false),
      ("NO_COLOR= --seed 1", true),
      ("NO_COLOR=1 --seed 1 --color on", true),
      ("--seed 1 --color off", false),
    ] {
      process = start_command(command_line, has_terminal: true)
      process.type_text("reveal\nquit\n")
      expect process.wait_for_exit(1s) == 0
      expect process.terminal_output().contains("\u{1b}[38;5;") == is_colored
      expect process.terminal_output().contains("███░░░") != is_colored
    }
  })
}

test "a random stone names the seed that gives it again" with scenarios {
  with_tool(() => {
    first = run_command("").stdout
    named =
      first.lines().first_where(line => line.starts_with("A small stone")) else panic("no seed")
    seed = named.trim_prefix("A small stone, from seed ").trim_suffix(".")
    expect run_command("--seed {seed}").stdout == first
  })
}
