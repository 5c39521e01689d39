import server/scenarios { run_command, write_file }
import ../helpers { Setup, doormat, end_of_day, play, unwrapped }
import ../main { transcript, with_program }
import ../memory { Record }
import ../treaty { Terms }

// The conduct that the morning's reminder tells the player to follow.
fn advice(morning: Str) -> Str? {
  if morning.contains("today. Yield,") { return "yield" }
  if morning.contains("today. Hold,") { "hold" } else { none }
}

// Keeping a treaty.

test "keeping a treaty of turns passes the turn, and bears out the blink" {
  var game = Setup { treaties: [(:radiator, :turns)] }.game()
  expect game.act(:yield) == :you_kept_treaty
  expect game.treaties.get(:radiator)?.entitled == :you
  expect game.memory.record(:blink) == Record { kept: 2 }
}

test "she keeps a treaty, even when she's prickly" {
  var game = Setup { errand: :moth, mood: :prickly, treaties: [(:hallway, :you_first)] }.game()
  expect game.act(:hold) == :she_kept_treaty
}

test "a player who does as each morning says breaks no treaty, and goes first when it says so" {
  treaties = Matter.all.map(matter => (matter, each(Terms.all)))
  var sitting = Setup { mood: :prickly, treaties }.sitting()
  var printed = unwrapped(sitting.welcome())
  for _ in 0..12 {
    before = copy sitting.game
    morning = printed.cut_text("=== Day {before.day}: the {before.matter().name} ===").1 else ""
    expect morning.contains("Under {before.matter().treaty},")
    expect advice(play(edit sitting, ["look"])) == advice(morning)
    is_yours = morning.contains("you go first today")
    is_hers = morning.contains("she goes first today")
    expect is_yours != is_hers
    printed = play(edit sitting, [advice(morning) else panic("no advice in: {morning}")])
    expect treaties.all(((matter, terms)) => sitting.game.terms_on(matter) == terms)
    expect (sitting.game.score.you > before.score.you) == is_yours
    expect (sitting.game.score.her > before.score.her) == is_hers
  }
}

test "a treaty on another matter isn't brought up" {
  sitting = Setup { treaties: [(:bowl, each(Terms.all))] }.sitting()
  expect not unwrapped(sitting.welcome()).contains("Under")
}

// Breaking one.

test "taking her turn voids the treaty, and proves the blink false" {
  var game = Setup { treaties: [(:radiator, :she_first)] }.game()
  expect game.act(each(:hold, :push)) == :breach
  expect game.treaties.is_empty()
  expect game.memory.record(:blink).bluff_count() == 1
}

test "the evening tells of a breach, and of what it cost" {
  var game = Setup { treaties: [(:radiator, :turns)] }.game()
  expect end_of_day(edit game, [:forward], :hold) == [
    "It was her turn. You go first over her astonishment, and the treaty is void.",
    "  ears forward: proved true. Her trust in it: 66% -> 71%",
    "  slow blink: A BLUFF. Her trust in it: 71% -> 55%",
    "  Goodwill 5/10 (-5), respect 10/10",
  ]
}

test "any breach proves the blink false, but only a push proves a raised tail false"
    with scenarios {
  (conduct, name) = each(("hold", "breach-by-holding"), ("push", "breach-by-pushing"))
  with_program(() => {
    write_file("cats", doormat().saved())
    expect run_command("cats", input: "tail up\nshow\n{conduct}\n") == transcript(name)
  })
}
