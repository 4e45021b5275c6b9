fn Session.say(edit self, line: Str) -> Text { @respond(line, 99) else panic("the session ended") }

fn Session.mark_the_hollow(edit self) {
  _ = @say("hollow " + @game.specimen.stone.bands.keys().map(cell => cell.name()).join(" "))
}

test "a full grid is solved only once its mistake is mended" {
  var session = Session(:small, 1)
  session.mark_the_hollow()
  expect session.say("check") == "No marks are wrong."
  _ = session.say("hollow a1")
  reply = session.say("rock rest")
  expect reply.contains("that isn't the hollow") and not reply.contains("Solved")
  expect session.say("check") == "1 mark is wrong."
  expect session.say("rock a1").contains("Solved!")
  expect not session.say("undo").contains("Solved")
}

test "a line that changes nothing says why" {
  var session = Session(:small, 1)
  expect session.say("rock a1 z9").starts_with("I can't find z9 on this grid.")
  expect session.say("rock c3") == "Nothing changed. A sample is always hollow."
  expect session.say("clear a1") == "Nothing changed."
  expect session.say("undo") == "There's nothing to undo."
}

test "a new stone keeps the size, and forgets the marks" {
  var session = Session(:medium, 1)
  _ = session.say("rock a1")
  expect session.say("new") == Session(:medium, 99).opening()
  expect session.say("undo") == "There's nothing to undo."
  expect session.say("new small 5").starts_with("A small stone, from seed 5.")
}

test "no line breaks the session" (lines: List<Text>) {
  var session = Session(:small, 1)
  for line in lines {
    _ = session.respond(line, 0)
    expect not session.say("rock {line}").is_empty()
  }
}
