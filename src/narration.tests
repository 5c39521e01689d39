import ./hallway { Matter }
import ./helpers { Setup, end_of_day, pose_of, reply_to, treaties_on, unwrapped }
import ./treaty { Terms }

test "the morning names the part that's really hidden" {
  cover = each(Cover.all)
  part = each(Part.all)
  told = unwrapped(morning(Setup { cover }.game()))
  expect told.contains("neither can see the other's {part.name}") == (cover.hides == part)
}

test "the picture is blotted out whenever there's cover" {
  cover = each(Cover.all)
  expect reply_to(Setup { cover }.game(), []).contains("###") == (cover != :nothing)
}

test "the morning names her mood" {
  mood = each(Mood.all)
  expect unwrapped(morning(Setup { mood }.game())).contains("She is {mood.name},")
}

test "an ending never says that the wrong cat went first" {
  outcome = each(Outcome.all)
  told = ending(outcome, each(false, true)).lower_ascii()
  if told.contains("you go first") { expect outcome.first == :you }
  if told.contains("goes first") { expect outcome.first == :her }
  if told.starts_with("you both") { expect outcome.first is none }
}

// What's told when the radiator is signed on these terms, if some other matters are settled on them
// too.
fn signing(terms: Terms, settled: [Matter]) -> Text {
  var game = Setup { treaties: treaties_on(settled, terms) }.game()
  before = copy game
  ears: Gesture = match terms {
    :she_first => :aside
    :turns => :forward
    :you_first => :flat
  }

  _ = game.show(pose_of([ears, :up, :blink]))
  unwrapped(evening(before, game, :signing))
}

test "the third treaty earns an epilogue that suits the terms, and play goes on" {
  expect not signing(:turns, [:bowl]).contains("PEACE")
  expect signing(:turns, [:hallway, :bowl]).contains("PEACE IN OUR HALLWAY, after 2 days")
  expect signing(:turns, [:hallway, :bowl]).contains("a Concert of Equals")
  expect signing(:you_first, [:hallway, :bowl]).contains("the Sun Cat")
  expect signing(:she_first, [:hallway, :bowl]).contains("the Doormat")

  var at_peace = Setup { treaties: treaties_on(Matter.all, :turns) }.game()
  expect not unwrapped(end_of_day(edit at_peace, [], :yield)).contains("PEACE")
}

test "the epilogue's title says who goes first in more matters, for every set of terms" {
  terms = [each(Terms.all), each(Terms.all), each(Terms.all)]
  yours = terms.count(signed => signed is :you_first)
  hers = terms.count(signed => signed is :she_first)
  game = Setup { treaties: Matter.all.map(matter => (matter, terms[Int(matter)])) }.game()
  told = unwrapped(treaty_narration.epilogue(game))
  expect told.contains("the Sun Cat") == (yours == 3)
  expect told.contains("a Great Power") == (hers < yours < 3)
  expect told.contains("a Concert of Equals") == (yours == hers)
  expect told.contains("a Junior Partner") == (yours < hers < 3)
  expect told.contains("the Doormat") == (hers == 3)
  expect told.ends_with("You may stay, to keep the peace, or quit.") == (yours == 3)
  expect told.ends_with("to keep the peace or improve its terms, or quit.") == (yours < 3)
}
