// Reads a reply as the solver does, from its text alone. It shares no code with the board.
import ./grid { Cell, Grid }
import ./puzzle { Mark, Marks, Puzzle, Sample }

pub data Screen {
  above: Text,  // The words above the grid, as one line.
  puzzle: Puzzle,
  marks: Marks,
  starred: List<Cell>,
  pointed: List<Cell>,
  left: Int,
  below: Text,  // All that follows the line under the grid.
}

// Panics unless the reply has a well-formed grid.
pub fn read_screen(reply: Str) -> Screen {
  lines = reply.lines()
  top = lines.find_where(line => line.starts_with("    A")) else panic("no letters in: {reply}")
  bottom = lines.find_last_where(line => line.starts_with("Band ")) else panic("no area: {reply}")
  grid = Grid { width: lines[top].words().count(), height: bottom - top - 1 }

  var samples = List<Sample>(), marks = Map<Cell, Mark>()
  var starred = List<Cell>(), pointed = List<Cell>()
  for line in lines[top + 1..bottom] {
    if line.size > lines[top].size + 1 { panic("a row runs past the letters: {line}") }
    padded = line.pad_end(lines[top].size + 1)
    for at, letter in lines[top].bytes {
      if letter == ' ' { continue }
      cell = cell_of("{Char(letter)}{line[..2].trim()}")
      match padded[at] {
        '.' => {}
        '#' => marks[cell] = :rock
        'o' => marks[cell] = :hollow
        else => {
          samples.push(Sample { cell, band: number_of(padded[at..at + 1]) })
          marks[cell] = :hollow
        }
      }

      match (padded[at - 1], padded[at + 1]) {
        (' ', ' ' | '*') => {}
        ('>', '<' | '*') => pointed.push(cell)
        else => panic("a stray character in: {line}")
      }

      if padded[at + 1] == '*' { starred.push(cell) }
    }
  }

  [innermost, area, left] = blanks(
    lines[bottom],
    "Band _ is the innermost, and covers _ cell~. _ left to mark.",
  ) else panic("an odd line under the grid: {lines[bottom]}")
  Screen {
    above: lines[..top].join(" "),
    puzzle: Puzzle { grid, innermost: number_of(innermost), area: number_of(area), samples },
    marks,
    starred,
    pointed,
    left: number_of(left),
    below: lines[bottom + 1..].join("\n"),
  }
}

// Returns what fills each _ of the pattern, which is one word or number. A ~ is an optional s.
pub fn blanks(text: Str, pattern: Str) -> List<Text>? {
  var rest = text, found = List<Text>()
  for wanted in pattern.chars {
    if wanted == '_' {
      size = rest.bytes.find_where(c => not c.is_letter() and not c.is_digit()) else rest.size
      found.push(rest[..size])
      rest = rest[size..]
    } else if wanted == '~' {
      rest = rest.trim_prefix("s")
    } else {
      rest = try rest.strip_prefix("{wanted}")
    }
  }

  if rest.is_empty() { found } else { none }
}

pub fn number_of(word: Str) -> Int { word.to_int() else panic("{word} isn't a number") }

pub fn cell_of(name: Str) -> Cell {
  Cell { column: Int(name[0]) - Int('A'), row: number_of(name[1..]) - 1 }
}
