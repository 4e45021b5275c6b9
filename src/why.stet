// The replies to `why`, which show a chain of deductions on a grid of its own.
part of session

fn Session.why(self, cell: Cell, number: u64?) -> Text {
  links = @game.chain_to(cell) else {
    ending = if number is none { "it's hollow" } else { "it has no deductions to number" }
    return "{cell.name()} is a sample, so {ending}."
  }

  puzzle = @game.puzzle()
  match number {
    none => @conclusion(cell, links)
      + outline(puzzle, cell, links)
      + show_link(puzzle, cell, links, links.size - 1)
    some(asked) if 1 <= asked <= links.size => show_link(puzzle, cell, links, Int(asked) - 1)
    some(asked) =>
      "There's no deduction {asked}. {cell.name()} takes {deductions(links)}, counted from 1."
  }
}

fn Session.conclusion(self, cell: Cell, links: [Link]) -> Text {
  mark = links[links.size - 1].deduction.mark
  var text = "{cell.name()} is {mark.name}, by {deductions(links)}."
  wrong = @game.wrong_cells()
  if wrong.has(cell) { text += " Your mark there is wrong." }
  others = wrong.count(other => other != cell)
  if others > 0 {
    text += " I've ignored {others.with_noun("other wrong mark", "other wrong marks")}."
  }

  paragraph(text)
}

fn outline(puzzle: Puzzle, cell: Cell, links: [Link]) -> Text {
  var text = ""
  for at, link in links {
    mark = if link.deduction.mark == :rock { "Rock" } else { "Hollow" }
    names = entry_cells(cell, links, at).map(listed => listed.name()).join(", ")
    text += paragraph("{at + 1}. {mark}: {names} ({hint.name_of(puzzle, link.deduction.reason)})")
  }

  text
}

// The last deduction may force other cells too, but only this one was asked about.
fn entry_cells(cell: Cell, links: [Link], at: Int) -> List<Cell> {
  if at == links.size - 1 { [cell] } else { links[at].deduction.cells }
}

// The grid isn't the solver's, so it gets no verdict, even when it's full.
fn show_link(puzzle: Puzzle, cell: Cell, links: [Link], at: Int) -> Text {
  proved require 0 <= at < links.size and chain.is_chain(puzzle, links[0].marks, links, cell)

  link = links[at]
  given = hint.for_cell(puzzle, link.marks, link.deduction, entry_cells(cell, links, at)[0])
  var marks = link.marks
  marks[given.cell] = given.mark
  paragraph("Deduction {at + 1} of {links.size}. Your own marks are unchanged.")
    + paragraph(given.explanation)
    + board.draw(puzzle, marks, Highlights { pointed: given.cell, starred: given.starred })
}

fn deductions(links: [Link]) -> Text { links.size.with_noun("deduction", "deductions") }
