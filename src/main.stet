// The command itself, and the only module that reaches the outside world.
import cli
import ./board
import ./generate { Specimen, StoneSize }

// Inside the Agate: recover the outline of a hollow from a few samples of its bands.
data Options {
  size: StoneSize = :small,  // how large a stone to cut
  seed: u64?,                // which stone to cut, or else a random one
}

Options is cli.Cli { size as "--size" }

// A random seed is short, so that it's easy to pass on to a friend.
fn random_seed() -> u64 { u64(Random.below(1_000_000)) }

fn main() -> u8 {
  options = cli.read<Options>("agate") catch e { return cli.report(e) }
  puzzle = Specimen(options.size, options.seed else random_seed()).puzzle
  Console.print(board.draw(puzzle, puzzle.first_marks()))
  0
}
