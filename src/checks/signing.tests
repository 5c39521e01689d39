import ../helpers { Setup, all_poses, end_of_day, lines_for, play, pose_of, reply_to, unwrapped }
import ../session { Session }
import ../sight { Cover }

// It takes both cats' assent.

test "her assent alone makes no treaty, until the player's follows it" {
  var game = Setup {}.game()
  expect game.show(pose_of([:flat, :up])).hers.pose == pose_of([:blink])
  expect game.treaties.is_empty()
  _ = game.show(pose_of([:blink]))
  expect game.terms_on(:radiator) == :you_first
  expect (game.day, game.relations.goodwill) == (3, 7)
}

test "the player's assent alone makes no treaty" {
  var game = Game(1)
  _ = game.show(pose_of([:up, :blink]))
  expect game.treaties.is_empty()
}

test "a blink from before her offer isn't assent to it" {
  var game = Setup {}.game()
  expect game.show(pose_of([:blink])).her_assent() == :single(:turns)
  expect game.treaties.is_empty()
}

test "a proposal or a blink that she can't see makes no treaty" {
  var game = Setup { cover: each(:basket, :glare) }.game()
  for _ in 0..3 { _ = game.show(pose_of([:up, :blink])) }
  expect game.treaties.is_empty()
}

test "a treaty can be replaced by assent" {
  var game = Setup { treaties: [(:radiator, :she_first)] }.game()
  _ = game.show(pose_of([:up, :blink]))
  expect game.terms_on(:radiator) == :turns
}

// The screen says just what's signed.

test "the player never signs anything but what the subtitle assented to" {
  var opened = Setup { cover: each(Cover.all) }.sitting()
  _ = play(edit opened, [
    each("aside", "forward", "flat"),
    each("up", "blink", "low"),
    "show",
    "relax",
  ])
  for pose in all_poses() {
    var sitting = copy opened
    said = play(edit sitting, lines_for(pose))
    _ = play(edit sitting, ["show"])
    terms = sitting.game.terms_on(:radiator)
    expect said.contains("I hereby assent that you shall go first.") == (terms == :she_first)
    expect said.contains("I hereby assent that we shall take turns.") == (terms == :turns)
    expect said.contains("I hereby assent that I shall go first.") == (terms == :you_first)
  }
}

test "the terms that are announced are the terms that are signed" {
  (ears, terms, words) = each(
    ("aside", Terms.she_first, "She goes first."),
    ("forward", Terms.turns, "You take turns."),
    ("flat", Terms.you_first, "You go first."),
  )
  var sitting = Setup {}.sitting()
  offer = "On the table: {words} To sign, `blink` and `show`."
  expect play(edit sitting, [ears, "up", "show"]).ends_with(offer)
  expect unwrapped(Session(sitting.game).welcome()).ends_with(offer)
  expect play(edit sitting, ["blink", "show"]).contains("SIGNED: the Radiator Accord. {words}")
  expect sitting.game.terms_on(:radiator) == terms
  expect play(edit sitting, ["status"])
    .contains("hallway:  No treaty. radiator: {words} bowl:     No treaty.")
}

test "her assent at a signing is to that day's treaty, and not the next day's" {
  var sitting = Setup {}.sitting()
  expect play(edit sitting, ["up", "blink", "show"]).contains(
    `"We assent to the Radiator Accord. That was a blink, and not the beginning of a nap." `
      + "SIGNED: the Radiator Accord. You take turns."
  )
}

test "a signing is told as one, and judges no signal" {
  var sitting = Setup {}.sitting()
  expect play(edit sitting, ["flat", "up", "blink", "show"]).contains(
    "Noses are touched. She feels that she has been generous enough for now. "
      + "Goodwill 7/10 (-3), respect 10/10  === Day 3"
  )
  expect play(edit sitting, ["status"]).contains("Goodwill 7/10, respect 10/10.")
}

// She says why she won't sign.

test "she says why she declines" {
  var sitting = Session(Game(1))
  expect play(edit sitting, ["tail up", "show"])
    .contains("She declines: she doesn't yet trust your slow")

  // This waits out the second day, when the basket hides a proposal.
  _ = play(edit sitting, ["push", "yield"])
  expect play(edit sitting, ["up", "show"]).contains("It's at 66%, and has to be above 66%.")
}

test "she names the reason that she declines" {
  glare = Setup { cover: :glare }.game()
  expect reply_to(glare, [:up]).contains("She declines: nothing can be signed in this glare")
  settled = Setup { treaties: [(:radiator, :turns)] }.game()
  expect reply_to(settled, [:up]).contains("She declines: those are the terms that you already")
  expect not reply_to(settled, [:flat, :up]).contains("declines")

  var game = Game(1)
  _ = end_of_day(edit game, [:blink], :yield)
  _ = end_of_day(edit game, [], :yield)
  expect (game.matter(), game.today.mood) == (:bowl, :gracious)
  expect reply_to(game, [:flat, :up]).contains("Today those terms need goodwill 8, and you have 7.")
  expect reply_to(game, [:up]).contains("Those terms need respect 4, and you have 1.")
}
