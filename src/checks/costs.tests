import server/scenarios { run_command, write_file }
import ../helpers { Setup, doormat, page }
import ../main { transcript, with_program }
import ../outcome { Relations }
import ../scene { Seed }

// What README.md and NOTES.md say that each ending does to goodwill and to respect, given the
// respect before it.
table expected_shift(outcome: Outcome, respect: Int) -> (Int, Int) {
  :courtesies      | _     => (2, 0)
  :you_gave_way    | _     => (2, -1)
  :she_gave_way    | _     => (0, 2)
  :vigil           | _     => (0, 1)
  :she_shoved      | _     => (0, -1)
  :you_swept_by    | _     => (-1, 2)
  :you_shoved      | _     => (-2, 2)
  :scuffle         | _     => (-3, 1)
  :signing         | _     => (-3, 0)
  :you_kept_treaty | 0..=3 => (1, 1)
  :you_kept_treaty | _     => (1, 0)
  :she_kept_treaty | _     => (0, 0)
  :breach          | _     => (-5, 0)
}

test "each ending moves both gauges by its own amounts, from any levels" {
  outcome = each(Outcome.all)
  for goodwill in 0..=10 {
    for respect in 0..=10 {
      after = Relations { goodwill, respect }.after(outcome)
      (more_goodwill, more_respect) = expected_shift(outcome, respect)
      expect after.goodwill == (goodwill + more_goodwill).clamp(0, 10)
      expect after.respect == (respect + more_respect).clamp(0, 10)
    }
  }
}

// Where no treaty decides the day.

test "holding wins 1 respect if she holds too, and loses 1 if she pushes through" with scenarios {
  with_program(() => {
    expect run_command("--seed 3", input: "hold\nhold\n") == transcript("both-hold")
    expect run_command("--seed 7", input: "hold\nhold\nhold\n") == transcript("she-pushes-through")
  })
}

test "a scuffle costs goodwill, wins respect and leaves her prickly" with scenarios {
  input = "push\npush\nears flat\ntail lashing\neyes staring\nshow\npush\n"
  with_program(() => {
    expect run_command("--seed 6", input: input) == transcript("scuffle")
  })
}

test "she is prickly on the day after a scuffle" (seed: Seed) {
  var game = Setup { seed, errand: :tuna, mood: :brisk }.game()
  expect game.act(:push) == :scuffle
  expect game.today.mood == :prickly
}

// Under a treaty.

test "keeping a treaty wins respect on her turn, and not on the player's" with scenarios {
  setup = Setup {
    seed: 6,
    day: 7,
    errand: :patrol,
    mood: :gracious,
    goodwill: 5,
    respect: 2,
    ledger: [page(:blink, kept: 3)],
    treaties: [(:hallway, :turns), (:radiator, :turns), (:bowl, :you_first)],
    your_turns: [:hallway],
  }

  with_program(() => {
    write_file("cats", setup.saved())
    expect run_command("cats", input: "hold\nyield\nhold\n") == transcript("both-keep-treaties")
  })
}

test "the Doormat wins respect by keeping the treaties, and then a treaty of turns" with scenarios {
  with_program(() => {
    write_file("cats", doormat().saved())
    expect run_command("cats", input: "yield\n".repeat(5)) == transcript("doormat-keeps-treaties")
    expect run_command("cats", input: "yield\ntail up\nslow blink\nshow\n")
      == transcript("doormat-wins-turns")
  })
}

test "a broken treaty costs goodwill, and she is prickly on the next day" (seed: Seed) {
  var game = Setup { seed, treaties: [(:radiator, each(:she_first, :turns))] }.game()
  _ = game.act(each(:hold, :push))
  expect game.relations == Relations { goodwill: 5, respect: 10 }
  expect game.today.mood == :prickly
}
