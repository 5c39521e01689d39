import ./pose { Gesture }

// What the last of these lines prints.
fn Session.play(edit self, lines: [Str]) -> Text {
  var printed = ""
  for line in lines { printed = @respond(line).join("\n") }
  printed
}

test "a subtitle doesn't depend on the seed, or on how the pose was reached" (
  seed: u32,
  detours: List<Gesture>,
) {
  var direct = Session(Game(1)), winding = Session(Game(seed))
  for gesture in detours { _ = winding.play([gesture.name]) }
  expect winding.play(["relax", "show", "tail lashing", "ears aside"])
    == direct.play(["ears aside", "tail lashing"])
}

test "a pose that wasn't shown isn't judged, and the player is told" {
  var sitting = Session(Game(1))
  printed = sitting.play(["ears flat", "yield"])
  expect printed.starts_with("(You didn't show her that last pose.)")
  expect not printed.contains("BLUFF")
}

test "each day begins with a relaxed pose" {
  var sitting = Session(Game(1))
  expect sitting.play(["ears flat", "show", "push", "tail low"])
    .starts_with("You: ears relaxed, tail low, eyes relaxed")
}

test "showing twice doesn't accept her offer, but a fresh blink does" {
  var sitting = Session(Game(1))
  expect sitting.play(["blink", "show", "yield", "yield", "blink", "show"])
    .contains("We lay before you")
  var undecided = copy sitting
  _ = undecided.play(["show"])
  expect undecided.game.treaties.is_empty()
  expect sitting.play(["blink", "show"]).contains("SIGNED: the Peace of the Bowl. She goes first.")
}

test "she says why she declines" {
  var sitting = Session(Game(1))
  expect sitting.play(["tail up", "show"]).contains("She declines: she doesn't yet trust your slow")
}

test "the ledger shows a bluff" {
  var sitting = Session(Game(1))
  expect sitting.play(["ears flat", "show", "hold", "status"])
    .contains("  ears flat      I'll push        0      1    50%")
}

test "asking changes nothing" {
  var sitting = Session(Game(1))
  _ = sitting.play(["ears flat", "show"])
  before = sitting
  expect not sitting.play([each("look", "status", "help", "tail", "ears up", "meow")]).is_empty()
  expect sitting == before
}
