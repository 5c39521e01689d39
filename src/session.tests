import ./helpers { all_poses, summit_at, unwrapped }
import ./pose { Gesture }
import ./scene { Scene }
import ./sight { Cover }

// What the last of these lines prints.
fn Session.play(edit self, lines: [Str]) -> Text {
  var printed = ""
  for line in lines { printed = @respond(line).join("\n") }
  printed
}

test "a subtitle doesn't depend on the seed, or on how the pose was reached" (
  seed: u32,
  detours: List<Gesture>,
) {
  var direct = Session(Game(1)), winding = Session(Game(seed))
  for gesture in detours { _ = winding.play([gesture.name]) }
  expect winding.play(["relax", "show", "tail lashing", "ears aside"])
    == direct.play(["ears aside", "tail lashing"])
}

test "a pose that wasn't shown isn't judged, and the player is told" {
  var sitting = Session(Game(1))
  printed = sitting.play(["ears flat", "yield"])
  expect printed.starts_with("(You didn't show her that last pose.)")
  expect not printed.contains("BLUFF")
}

test "each day begins with a relaxed pose" {
  var sitting = Session(Game(1))
  expect sitting.play(["ears flat", "show", "push", "tail low"])
    .starts_with("You: ears relaxed, tail low, eyes relaxed")
}

test "showing twice doesn't accept her offer, but a fresh blink does" {
  var sitting = Session(Game(1))
  expect sitting.play(["blink", "show", "yield", "yield", "blink", "show"])
    .contains("We lay before you")
  var undecided = copy sitting
  _ = undecided.play(["show"])
  expect undecided.game.treaties.is_empty()
  expect sitting.play(["blink", "show"]).contains("SIGNED: the Peace of the Bowl. She goes first.")
}

test "she says why she declines" {
  var sitting = Session(Game(1))
  expect sitting.play(["tail up", "show"]).contains("She declines: she doesn't yet trust your slow")
}

test "the ledger shows a bluff" {
  var sitting = Session(Game(1))
  expect sitting.play(["ears flat", "show", "hold", "status"])
    .contains("  ears flat      I'll push        0      1    50%")
}

test "asking changes nothing" {
  var sitting = Session(Game(1))
  _ = sitting.play(["ears flat", "show"])
  before = sitting
  expect not sitting.play([each("look", "status", "help", "tail", "ears up", "meow")]).is_empty()
  expect sitting == before
}

// What the last of these lines prints, as one line.
fn Session.read(edit self, lines: [Str]) -> Text {
  unwrapped(@play(lines).lines().map(line => Text(line)))
}

fn at_summit(cover: Cover = :nothing) -> Session {
  Session(summit_at(Scene { errand: :chill, mood: :drowsy, cover }))
}

test "the subtitle on the screen knows the matter and the cover" {
  var sitting = at_summit(:basket)
  expected =
    `You: ears aside, tail lashing, eyes relaxed "After you. I have lately come to find the `
      + `cold bracing. (Off the record, behind the laundry basket: I am measuring the distance.)"`
  expect sitting.read(["ears aside", "tail lashing"]) == expected
  expect sitting.read(["look"]).ends_with(expected)
}

test "a blink is subtitled as assent while a draft is on the table, and as goodwill once it lapses" {
  var sitting = at_summit()
  expect sitting.read(["tail up", "show", "blink"])
    .ends_with(`"I hereby assent that we shall take turns."`)
  expect sitting.read(["relax", "show", "blink"]).ends_with(`"I mean you no harm."`)
}

test "the player never signs anything but what the subtitle assented to" {
  var opened = at_summit(each(Cover.all))
  _ = opened.play([each("aside", "forward", "flat"), each("up", "blink", "low"), "show", "relax"])
  for pose in all_poses() {
    var sitting = copy opened
    said = sitting.read(pose.gestures().map(gesture => gesture.name))
    _ = sitting.play(["show"])
    terms = sitting.game.terms_on(:radiator)
    expect said.contains("I hereby assent that you shall go first.") == (terms == :she_first)
    expect said.contains("I hereby assent that we shall take turns.") == (terms == :turns)
    expect said.contains("I hereby assent that I shall go first.") == (terms == :you_first)
  }
}

test "her subtitle on the screen knows the matter, her mood and the cover" {
  var in_view = at_summit(), covered = at_summit(:basket)
  expect in_view.read(["flat", "show"]).contains(
    `The Duchess: ears aside, tail low, eyes relaxed "Go by, if you must, but do it quietly. `
      + `The radiator has been overrated since the autumn."`
  )
  expect covered.read(["flat", "show"]).contains(
    `The Duchess: ears aside, tail hidden, eyes relaxed "Go by, if you must, but do it quietly."`
  )
}

test "her assent at a signing is to that day's treaty, and not the next day's" {
  var sitting = at_summit()
  expect sitting.read(["up", "blink", "show"]).contains(
    `"We assent to the Radiator Accord. That was a blink, and not the beginning of a nap." `
      + "SIGNED: the Radiator Accord. You take turns."
  )
}
