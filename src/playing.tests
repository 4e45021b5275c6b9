// Lets tests start a session, and play it a line at a time.
import ./puzzle { Mark, Marks }
import ./request { Request, StoneSize }
import ./session { Session }
import ./stone { Stone }

pub fn session_of(size: StoneSize, seed: u64, sample_count: Int? = none) -> Session {
  Session(Request { size, seed, sample_count }, 0)
}

// A `new` that names no seed starts from 99.
pub fn say(edit session: Session, line: Str) -> Text {
  session.respond(line, 99) else panic("the session ended")
}

pub fn answer_of(stone: Stone) -> Marks {
  Map.of(
    stone.grid.cells(),
    cell => (cell, if stone.bands.has(cell) { Mark.hollow } else { Mark.rock }),
  )
}
