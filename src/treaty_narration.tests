// The epilogue. What's told of signing, keeping and ending treaties is tested in checks/.
import server/scenarios { run_command, write_file }
import ./helpers { Setup, end_of_day, page, pose_of, treaties_on, unwrapped }
import ./main { transcript, with_program }
import ./narration { evening }
import ./pose { Gesture }

// What's told when the radiator is signed on these terms, if some other matters are settled on them
// too.
fn signing(terms: Terms, settled: [Matter]) -> Text {
  var game = Setup { treaties: treaties_on(settled, terms) }.game()
  before = copy game
  ears: Gesture = match terms {
    :she_first => :aside
    :turns => :forward
    :you_first => :flat
  }

  _ = game.show(pose_of([ears, :up, :blink]))
  unwrapped(evening(before, game, :signing))
}

test "the third treaty earns an epilogue that suits the terms, and play goes on" {
  expect not signing(:turns, [:bowl]).contains("PEACE")
  expect signing(:turns, [:hallway, :bowl]).contains("PEACE IN OUR HALLWAY, after 2 days")
  expect signing(:turns, [:hallway, :bowl]).contains("a Concert of Equals")
  expect signing(:you_first, [:hallway, :bowl]).contains("the Sun Cat")
  expect signing(:she_first, [:hallway, :bowl]).contains("the Doormat")

  var at_peace = Setup { treaties: treaties_on(Matter.all, :turns) }.game()
  expect not unwrapped(end_of_day(edit at_peace, [], :yield)).contains("PEACE")
}

test "the epilogue's title says who goes first in more matters, for every set of terms" {
  terms = [each(Terms.all), each(Terms.all), each(Terms.all)]
  yours = terms.count(signed => signed is :you_first)
  hers = terms.count(signed => signed is :she_first)
  game = Setup { treaties: Matter.all.map(matter => (matter, terms[Int(matter)])) }.game()
  told = unwrapped(epilogue(game))
  expect told.contains("the Sun Cat") == (yours == 3)
  expect told.contains("a Great Power") == (hers < yours < 3)
  expect told.contains("a Concert of Equals") == (yours == hers)
  expect told.contains("a Junior Partner") == (yours < hers < 3)
  expect told.contains("the Doormat") == (hers == 3)
  expect told.ends_with("You may stay, to keep the peace, or quit.") == (yours == 3)
  expect told.ends_with("to keep the peace or improve its terms, or quit.") == (yours < 3)
}

test "the Sun Cat isn't invited to improve the terms" with scenarios {
  setup = Setup {
    seed: 6,
    day: 24,
    errand: :breakfast,
    mood: :gracious,
    goodwill: 9,
    respect: 8,
    ledger: [page(:blink, kept: 3)],
    treaties: [(:hallway, :you_first), (:radiator, :you_first)],
  }

  with_program(() => {
    write_file("cats", setup.saved())
    expect run_command("cats", input: "ears flat\ntail up\nslow blink\nshow\n")
      == transcript("sun-cat")
  })
}

test "high respect stays as it is, and precedence on one matter makes a Great Power"
    with scenarios {
  setup = Setup {
    seed: 6,
    day: 7,
    errand: :patrol,
    mood: :gracious,
    goodwill: 9,
    respect: 8,
    ledger: [page(:blink, kept: 3)],
    treaties: treaties_on(Matter.all, :turns),
  }

  with_program(() => {
    write_file("cats", setup.saved())
    expect run_command("cats", input: "yield\nyield\nears flat\ntail up\nslow blink\nshow\n")
      == transcript("great-power")
  })
}

test "her precedence on one matter makes a Junior Partner" with scenarios {
  setup = Setup {
    seed: 6,
    day: 19,
    errand: :patrol,
    goodwill: 8,
    respect: 4,
    ledger: [page(:blink, kept: 5)],
    treaties: [(:radiator, :she_first), (:bowl, :turns)],
  }

  with_program(() => {
    write_file("cats", setup.saved())
    expect run_command("cats", input: "slow blink\nshow\nslow blink\nshow\n")
      == transcript("junior-partner")
  })
}
