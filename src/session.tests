import ./helpers { Setup, play, unwrapped }
import ./pose { Gesture }
import ./sight { Cover }

// Setting a pose.

test "relaxing one part leaves the others" {
  var sitting = Setup {}.sitting()
  expect play(edit sitting, ["flat", "low", "away", "relax tail"])
    .starts_with("You: ears flat, tail relaxed, eyes away")
}

test "the paw is lowered by relaxing it or by a showing, and not by relaxing another part" {
  var sitting = Setup { cover: each(Cover.all) }.sitting()
  expect play(edit sitting, ["flat", "paw bowl", "relax tail"])
    .starts_with("You: ears flat, tail relaxed, eyes relaxed, paw at the bowl")
  expect not play(edit sitting, [each("relax paw", "paw relaxed", "relax", "show"), "look"])
    .contains("paw")
}

test "a blink and a raised tail last for one showing, seen or not, and other gestures stay" {
  var fleeting = Setup { cover: each(:basket, :glare) }.sitting(), lasting = Setup {}.sitting()
  expect play(edit fleeting, ["flat", "up", "blink", "show", "look"])
    .contains("You: ears flat, tail relaxed, eyes relaxed")
  expect play(edit lasting, ["flat", "low", "away", "show", "look"])
    .contains("You: ears flat, tail low, eyes away")
}

test "each day begins with a relaxed pose" {
  var sitting = Session(Game(1))
  expect play(edit sitting, ["ears flat", "show", "push", "tail low"])
    .starts_with("You: ears relaxed, tail low, eyes relaxed")
}

// A hidden part isn't saved, since the game mustn't depend on it.
test "a sitting that's taken up after any move goes on from the same visible pose" (
  commands: List<Command>,
) {
  var sitting = Setup { cover: each(Cover.all) }.sitting()
  for command in commands {
    _ = sitting.obey(command)
    if command is not :show | :act(_) { continue }
    resumed = Session(sitting.game)
    expect resumed.pose == Sight(sitting.pose, sitting.game.today.cover).pose
  }
}

// Subtitles on the screen.

test "a subtitle doesn't depend on the seed, or on how the pose was reached" (
  seed: u32,
  detours: List<Gesture>,
) {
  var direct = Session(Game(1)), winding = Session(Game(seed))
  for gesture in detours { _ = play(edit winding, [gesture.name]) }
  _ = play(edit winding, ["relax", "show", "tail lashing"])
  _ = play(edit direct, ["ears aside"])
  expect winding.respond("ears aside") == direct.respond("tail lashing")
}

test "the subtitle on the screen knows the matter and the cover" {
  var sitting = Setup { cover: :basket }.sitting()
  expected =
    `You: ears aside, tail lashing, eyes relaxed "After you. I have lately come to find the `
      + `cold bracing. (Off the record, behind the laundry basket: I am measuring the distance.)"`
  expect play(edit sitting, ["ears aside", "tail lashing"]) == expected
  expect play(edit sitting, ["look"]).ends_with(expected)
}

test "her subtitle on the screen knows the matter, her mood and the cover" {
  var in_view = Setup {}.sitting(), covered = Setup { cover: :basket }.sitting()
  expect play(edit in_view, ["flat", "show"]).contains(
    `The Duchess: ears aside, tail low, eyes relaxed "Go by, if you must, but do it quietly. `
      + `The radiator has been overrated since the autumn."`
  )
  expect play(edit covered, ["flat", "show"]).contains(
    `The Duchess: ears aside, tail hidden, eyes relaxed "Go by, if you must, but do it quietly."`
  )
}

// The warning of a pose that wasn't shown.

test "a pose that wasn't shown isn't judged, and the player is told" {
  var sitting = Session(Game(1))
  printed = play(edit sitting, ["ears flat", "yield"])
  expect printed.starts_with("(You didn't show her that last pose.)")
  expect not printed.contains("BLUFF")
}

test "the warning of an unshown pose comes exactly when she hasn't seen what's visible" {
  var shown = Setup { cover: :basket }.sitting()
  _ = play(edit shown, ["flat", "show"])
  var changed = copy shown
  expect not play(edit shown, ["lashing", "yield"]).contains("You didn't show her")
  expect play(edit changed, ["aside", "yield"]).contains("You didn't show her")
}

test "the player is warned of a fresh blink that she hasn't seen" {
  var sitting = Setup {}.sitting()
  expect play(edit sitting, ["blink", "show", "blink"]).contains("I hereby assent")
  expect play(edit sitting, ["yield"]).starts_with("(You didn't show her that last pose.)")
}

test "the player is warned of a threat that she hasn't seen withdrawn" {
  var sitting = Setup {}.sitting()
  expect play(edit sitting, ["flat", "show", "relax", "hold"])
    .starts_with("(You didn't show her that last pose.)")
}

test "acting warns exactly when a visible part has changed since the last move" (
  commands: List<Command>,
) {
  var sitting = Setup { cover: each(Cover.all) }.sitting(), after_move = Pose {}
  for command in commands {
    hidden = sitting.game.today.cover.hides
    has_changed = Part.all.any(
      part => part != hidden and sitting.pose.at(part) != after_move.at(part)
    ) or sitting.pose.paw is not none
    is_warned = unwrapped(sitting.obey(command)).contains("You didn't show her")
    expect is_warned == (command is :act(_) and has_changed)
    if command is :show | :act(_) { after_move = sitting.pose }
  }
}

// Asking.

test "asking changes nothing" {
  var sitting = Session(Game(1))
  _ = play(edit sitting, ["ears flat", "show"])
  before = sitting
  expect not play(edit sitting, [each("look", "status", "help", "tail", "ears up", "paw", "meow")])
    .is_empty()
  expect sitting == before
}

test "the paw's choices are listed for the word alone, or with one that's unknown" {
  var sitting = Setup {}.sitting()
  expect sitting.respond(each("paw", "paw sofa")) == [
    "With your paw, you can point at:",
    "  paw hallway    the hallway",
    "  paw radiator   the radiator",
    "  paw bowl       the bowl",
    "  paw relaxed    nothing",
  ]
}
