// These tests run the real main on a simulated machine.
import system { FakeEnv }
import server/scenarios { CommandResult, becomes_true, run_command, start_command }
import ./screens { read_screen }

fn with_tool(scene: fn()) { scenarios.run(main, autostart: false, scene) }

test "the options choose the stone" with scenarios {
  with_tool(() => {
    expect run_command("--seed 1") == run_command("--size small --seed 1")
    expect run_command("--seed 1") != run_command("--seed 2")
    expect run_command("--size medium").stdout.contains("Band 4 is the innermost")
  })
}

test "a wrong option is refused" with scenarios {
  with_tool(() => {
    for options in ["--size huge", "--seed -1", "--seed x", "extra"] {
      expect run_command(options).exit_code == 2
    }
  })
}

test "lines are answered until quit or the end of the input" with scenarios {
  with_tool(() => {
    expected = CommandResult {
      stdout: "{Session(Request { size: :small, seed: 1 }, 0).greeting()}\n\nNo marks are wrong.\n\n",
    }

    for input in ["check", "check\r\n", "check\nquit\nhelp\n"] {
      expect run_command("--seed 1", input: input) == expected
    }
  })
}

test "commands have short forms, in either case" with scenarios {
  quit = each("q", "exit")
  with_tool(() => {
    played = run_command("--seed 1", input: "R A1,B1\nu\nU\n{quit}\nshow\n")
    [.., marked, undone, nothing, ""] =
      played.stdout.split_text("\n\n") else panic("too few replies")
    expect read_screen(marked).left == 55 and read_screen(undone).left == 57
    expect nothing == "There's nothing to undo." and played.exit_code == 0
  })
}

// These solve the small stone from seed 1, which then prints as this slice.
const solving_moves = "hollow d3+2 e3+2 c5+2 d5+2 e5+2 f5+2\nrock rest\n"
const first_slice = """
                   ::::::
                 ::::::::::
               ::::██████::::
             ::::██████████::::
           ::::████░░░░░░████::::
         ::::████░░░░░░░░░░████::::
       ::::████░░░********░░░████::::
      ::::████░░░░********░░░░████::::
      ::::████░░░░********░░░░████::::
     ::::████░░░░**********░░░░████::::
   ::::████░░░****************░░░████::::
  ::::████░░░░****************░░░░████::::
     ::::████░░░░░░░░░░░░░░░░░░████::::
       ::::████░░░░░░░░░░░░░░████::::
         ::::██████████████████::::
           ::::██████████████::::
             ::::::::::::::::::
               ::::::::::::::
  """

test "a finished puzzle prints as a slice, in color only where that's wanted" with scenarios {
  with_tool(() => {
    plain = run_command("--seed 1", input: solving_moves).stdout
    expect plain.ends_with("{first_slice}\n\nSolved! Type new for another stone, or quit.\n\n")
    expect not plain.contains("\u{1b}")
    expect run_command("--seed 1 --color on", input: solving_moves).stdout.contains("\u{1b}[38;5;")
    expect run_command("--seed 1", input: "reveal").stdout.ends_with("{first_slice}\n\n")
  })
}

test "at a terminal, each line is answered as it's typed, in color" with scenarios {
  with_tool(() => {
    process = start_command("--seed 1", has_terminal: true)
    expect becomes_true(1s, () => process.terminal_output().contains("57 left to mark"))
    process.type_text("reveal\n")
    expect becomes_true(1s, () => process.terminal_output().contains("\u{1b}[38;5;"))
    process.type_text("quit\n")
    expect process.wait_for_exit(1s) == 0
  })
}

test "NO_COLOR turns the color off at a terminal, and --color overrides both" with scenarios {
  with_tool(() => {
    for (command_line, is_colored) in [
      ("NO_COLOR=1 --seed 1", false),
      ("NO_COLOR= --seed 1", true),
      ("NO_COLOR=1 --seed 1 --color on", true),
      ("--seed 1 --color off", false),
    ] {
      process = start_command(command_line, has_terminal: true)
      process.type_text("reveal\nquit\n")
      expect process.wait_for_exit(1s) == 0
      expect process.terminal_output().contains("\u{1b}[38;5;") == is_colored
      expect process.terminal_output().contains("███░░░") != is_colored
    }
  })
}

// The input is piped, so that the terminal shows only what the program prints.
fn shown_at_terminal(command_line: Str, input: Str) -> Text {
  process = start_command(command_line, piped_input: input, has_terminal: true)
  _ = process.wait_for_exit(1s)
  process.terminal_output()
}

test "a dumb terminal gets the slice in shades, unless color is forced" with scenarios {
  input = each("reveal\n", solving_moves)
  with_tool(() => {
    plain = shown_at_terminal("TERM=dumb --seed 1 --color off", input)
    expect plain.contains("███░░░") and not plain.contains("\u{1b}")
    expect shown_at_terminal("TERM=dumb --seed 1", input) == plain

    colored = shown_at_terminal("TERM=dumb --seed 1 --color on", input)
    expect colored.contains("\u{1b}[38;5;")
    for term in ["xterm", "vt100", "dumb-emacs-ansi", ""] {
      expect shown_at_terminal("TERM={term} --seed 1", input) == colored
    }
  })
}

// The simulated machine always sets TERM at a terminal.
test "a terminal with no TERM gets color" with Env = FakeEnv {} {
  Terminal.is_terminal.answer_next(true)
  expect Color.auto.is_wanted()
}

table Typed | line: Str {
  reveal    | "reveal"
  hint      | "hint all"
  why       | "why a1"
  spots     | "spots"
  help      | "help"
  new       | "new"
  refused   | "new samples 1"
  escape    | "rock \u{1b}[31m"
}

table Setup      | command_line: Str {
  usual          | ""
  auto           | "--color auto"
  off            | "--color off"
  empty_no_color | "NO_COLOR="
  true_color     | "COLORTERM=truecolor"
  help           | "--help"
  refused        | "--samples 99"
  escape         | "--size '\u{1b}[31m'"
}

test "nothing puts an escape code on a dumb terminal, unless color is asked for" (
  seed: u64,
  setup: Setup,
  typed: List<Typed>,
) with scenarios {
  // The hints at the end solve the stone.
  input = typed.map(each => "{each.line}\n").join("") + "hint all\n".repeat(64)
  with_tool(() => {
    shown = shown_at_terminal("TERM=dumb {setup.command_line} --seed {seed}", input)
    expect not shown.contains("\u{1b}")
    expect shown.contains("Solved!") == (setup is not :help | :refused | :escape)
  })
}

// Returns the seed that a game's opening line names. The ending is what follows the seed.
fn seed_in(output: Str, ending: Str) -> Text {
  (_, some(rest)) =
    read_screen(output).above.cut_text("A small stone, from seed ") else panic("no seed")
  rest.trim_suffix(ending)
}

test "a random stone names the seed that gives it again" with scenarios {
  with_tool(() => {
    first = run_command("").stdout
    expect run_command("--seed {seed_in(first, ".")}").stdout == first
  })
}

test "a stone that's chosen for a number of samples names the seed that gives it again"
    with scenarios {
  with_tool(() => {
    for count in [3, 15, 38] {
      first = run_command("--samples {count}").stdout
      seed = seed_in(first, ", with {count} samples.")
      expect run_command("--seed {seed} --samples {count}").stdout == first
    }
  })
}

test "the usual number of samples gives the usual grid" with scenarios {
  with_tool(() => {
    usual = run_command("--seed 1").stdout
    expect run_command("--seed 1 --samples 7")
      == CommandResult { stdout: usual.replace("from seed 1.", "from seed 1, with 7 samples.") }
  })
}

test "more samples keep the usual ones, and give the same slice" with scenarios {
  with_tool(() => {
    all = read_screen(run_command("--seed 1 --samples 36").stdout).puzzle.samples
    var fewer = read_screen(run_command("--seed 1").stdout).puzzle.samples
    for (count, left) in [(10, 54), (11, 53)] {
      options = "--seed 1 --samples {count}"
      screen = read_screen(run_command(options).stdout)
      samples = screen.puzzle.samples
      expect screen.above.ends_with("A small stone, from seed 1, with {count} samples.")
      expect samples.size == count and screen.puzzle.area == 8 and screen.left == left
      expect fewer.all(sample => samples.has(sample)) and samples.all(sample => all.has(sample))
      expect run_command(options, input: solving_moves).stdout
        .ends_with("{first_slice}\n\nSolved! Type new for another stone, or quit.\n\n")
      fewer = samples
    }
  })
}

test "a number of samples that's refused gets one line, and no game" with scenarios {
  with_tool(() => {
    for options in [
      "--seed 1 --samples 37",
      "--seed 1 --samples 5",
      "--samples x",
      "--samples 0",
      "--samples -1",
      "--samples",
    ] {
      refused = run_command(options, input: "help\n")
      expect refused.exit_code == 2 and refused.stdout == "" and refused.stderr.lines().size == 1
    }
  })
}

test "with no seed, a number outside the range is refused with that range" with scenarios {
  with_tool(() => {
    for (options, range) in [
      ("--samples 0", "a small stone can have 2 to 40"),
      ("--samples -1", "a small stone can have 2 to 40"),
      ("--size large --samples 3", "a large stone can have 4 to 160"),
      ("--size large --samples 161", "a large stone can have 4 to 160"),
      ("--size medium --samples 2", "a medium stone can have 3 to 80"),
      ("--size medium --samples 81", "a medium stone can have 3 to 80"),
    ] {
      expect run_command(options)
        == CommandResult { exit_code: 2, stderr: "agate: With no seed, {range} samples.\n" }
    }
  })
}

test "a named seed keeps its own limits, whatever the range" with scenarios {
  with_tool(() => {
    screen = read_screen(run_command("--seed 69170 --samples 43").stdout)
    expect screen.puzzle.innermost == 3 and screen.puzzle.area == 9 and screen.left == 21
    expect run_command("--seed 1 --samples 37").stderr
      == "agate: The small stone from seed 1 has only 36 hollow cells to take samples from.\n"
    expect run_command("--seed 1 --samples 0").stderr
      == "agate: --samples must be at least 1 (see --help)\n"
  })
}

// A person can solve this stone from the 1s at D3, E4 and F5, though the hints can't.
test "too few samples are refused as too few for the hints" with scenarios {
  with_tool(() => {
    stderr =
      "agate: The small stone from seed 82 needs at least 5 samples for the hints to solve it.\n"
    for count in [3, 4] {
      expect run_command("--seed 82 --samples {count}") == CommandResult { exit_code: 2, stderr }
    }

    expect read_screen(run_command("--seed 82 --samples 5").stdout).left == 59
  })
}

test "each help tells how to choose the number of samples" with scenarios {
  with_tool(() => {
    expect run_command("--help").stdout.contains("--samples N")
    expect run_command("", input: "help").stdout.contains("new [SIZE] [SEED] samples N")
  })
}
