// Lets tests start a session, and play it a line at a time.
import ./request { Request, StoneSize }
import ./session { Session }

pub fn session_of(size: StoneSize, seed: u64, sample_count: Int? = none) -> Session {
  Session(Request { size, seed, sample_count }, 0)
}

// A `new` that names no seed starts from 99.
pub fn say(edit session: Session, line: Str) -> Text {
  session.respond(line, 99) else panic("the session ended")
}
