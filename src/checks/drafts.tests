import ../helpers { Setup, play, pose_of }
import ../session { Session }

test "a draft lapses unless the very next pose assents" {
  var game = Setup {}.game()
  for pose in [pose_of([:up]), Pose {}, pose_of([:blink])] { _ = game.show(pose) }
  expect game.treaties.is_empty()
}

test "showing twice doesn't accept her offer, but a fresh blink does" {
  var sitting = Session(Game(1))
  expect play(edit sitting, ["blink", "show", "yield", "yield", "blink", "show"])
    .contains("We lay before you")
  var undecided = copy sitting
  _ = play(edit undecided, ["show"])
  expect undecided.game.treaties.is_empty()
  expect play(edit sitting, ["blink", "show"])
    .contains("SIGNED: the Peace of the Bowl. She goes first.")
}

test "a refused demand doesn't get in the way of accepting her counteroffer" {
  var sitting = Session(Game(1))
  expect play(edit sitting, ["blink", "show", "yield", "yield", "flat", "up", "show"])
    .ends_with("On the table: She goes first. To sign, `blink` and `show`.")
  expect play(edit sitting, ["blink", "show"])
    .contains("SIGNED: the Peace of the Bowl. She goes first.")
}

test "a blink is subtitled as assent while a draft is on the table, and as goodwill once it lapses" {
  var sitting = Setup {}.sitting()
  expect play(edit sitting, ["tail up", "show", "blink"])
    .ends_with(`"I hereby assent that we shall take turns."`)
  expect play(edit sitting, ["relax", "show", "blink"]).ends_with(`"I mean you no harm."`)
}
