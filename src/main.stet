// The command itself, and the only module that reaches the outside world.
import cli
import io
import system
import ./request { Request, StoneSize }
import ./session { Session }

// Inside the Agate: recover the outline of a hollow from a few samples of its bands.
data Options {
  size: StoneSize = :small,  // how large a stone to cut
  seed: u64?,                // which stone to cut, or else a random one
  samples: Int?,             // how many samples to give, or else the usual number (at least 1)
  color: Color = :auto,      // whether to draw the finished stone in color
}

type Color = auto | on | off

Options is cli.Cli { size as "--size", color as "--color" }

fn Color.is_wanted(self) -> Bool {
  match self {
    :auto => Terminal.is_terminal(:output)
      and not (Env.get("TERM") is some(term) and term == "dumb")
      and not (Env.get("NO_COLOR") is some(value) and value != "")
    :on => true
    :off => false
  }
}

// A random seed is short, so that it's easy to pass on to a friend.
fn random_seed() -> u64 { u64(Random.below(1_000_000)) }

fn main() -> u8 {
  options = cli.read<Options>("agate") catch e { return cli.report(e) }
  request = Request { size: options.size, seed: options.seed, sample_count: options.samples }
  if not request.is_well_formed() {
    return cli.report(cli.invalid("agate", "--samples must be at least 1"))
  }

  var session = Session(request, random_seed(), options.color.is_wanted()) catch e {
    return io.report(2, "agate: {system.unquoted_line(e.message)}")
  }

  Console.print("{session.greeting()}\n")

  var input = io.stdin()
  while input.read_line() is some(line) {
    reply = session.respond(line.utf8_lossy(), random_seed()) else break
    Console.print("{reply}\n")
  }

  0
}
