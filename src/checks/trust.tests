import server/scenarios { run_command, write_file }
import ../game { Score }
import ../guide
import ../hallway { Matter }
import ../helpers { Setup, page, play, pose_of, unwrapped }
import ../main { transcript, with_program }
import ../memory { Record }
import ../outcome { Relations }
import ../session { Session }
import ../treaty { Terms }

// Whether the help says that a gesture rules this out. Its promise is the heading of its column.
fn help_rules_out(gesture: Gesture, conduct: Conduct, is_breach: Bool) -> Bool {
  help = guide.help()
  if is_breach and unwrapped(help).contains("any breach makes the {gesture.name} false") {
    return true
  }

  entry = gesture.label().trim_prefix("slow ")
  column =
    help[2..5].filter_map(row => row.find_bytes(entry)).first() else panic("{entry} is listed")
  promise = help[1][column..]
  if promise == "I won't push" {
    conduct == :push
  } else {
    not promise.starts_with("I'll {conduct.name}")
  }
}

// What she judges.

test "she gives way to a threat, and trusts it more when it's carried out" {
  var game = Game(1)
  expect game.show(pose_of([:flat])).hers.pose == pose_of([:aside, :low])
  expect game.act(:push) == :you_swept_by
  expect game.memory.record(:flat) == Record { kept: 1 }
  expect game.relations == Relations { goodwill: 2, respect: 4 }
  expect (game.day, game.score) == (2, Score { you: 1 })
}

test "a signal that was withdrawn still counts, once, and only for that day" {
  var game = Game(1)
  for gesture in [Gesture.flat, :flat, :aside] { _ = game.show(pose_of([gesture])) }
  _ = game.act(:yield)
  _ = game.act(:hold)
  expect game.memory.record(:flat) == Record { bluffs: [1, 0, 0] }
  expect game.memory.record(:aside) == Record { kept: 1 }
}

test "mixed signals are qualified, and each is judged" with scenarios {
  input = "ears aside\ntail lashing\neyes away\nshow\neyes narrowed\nshow\nhold\n"
  with_program(() => {
    expect run_command("--seed 1", input: input) == transcript("mixed-signals")
  })
}

test "her trust in a signal falls just when the player has done what the help says it rules out" {
  treaties = each(
    List<(Matter, Terms)>(),
    [(:radiator, :she_first)],
    [(:radiator, :turns)],
    [(:radiator, :you_first)],
  )
  shown = each(Gesture.all)
  conduct = each(Conduct.all)
  var sitting = Setup { treaties }.sitting()
  before = copy sitting.game.memory
  is_breach = play(edit sitting, [shown.name, "show", conduct.name]).contains("the treaty is void")
  for gesture in Gesture.all {
    was_given = gesture == shown or (gesture == :blink and is_breach)  // It sealed the treaty.
    expect sitting.game.memory.trust(gesture).is_below(before.trust(gesture))
      == (was_given and help_rules_out(gesture, conduct, is_breach))
  }
}

// What the ledger shows.

test "the ledger shows a bluff" {
  var sitting = Session(Game(1))
  _ = play(edit sitting, ["ears flat", "show", "hold"])
  expect sitting.respond("status").has("  ears flat      I'll push        0      1    50%")
}

test "the ledger's last row is the player's word" {
  var sitting = Session(Game(1))
  _ = play(edit sitting, ["ears flat", "tail wrapped", "blink", "show", "hold"])
  expect sitting.respond("status")
    .join("\n")
    .contains("  your word      all of these     2      1    60%\nTreaties:")
}

test "near two thirds, the ledger shows more than 66% just when she finds it enough" {
  bluffs = each(0..=40)
  kept = max(4 * bluffs + each(-1, 0, 1, 2), 0)
  var sitting = Setup { day: 300, ledger: [page(:blink, kept, bluffs)] }.sitting()
  rows = sitting.respond("status").filter(row => row.contains("blink") or row.contains("your word"))
  figures = rows.filter_map(row => row.last_bytes(3).trim_suffix("%").to_int())
  is_signed = play(edit sitting, ["flat", "up", "paw bowl", "blink", "show"]).contains("SIGNED")
  expect figures.map(figure => figure > 66) == [is_signed, is_signed]
}

test "a blink that she has only just come to trust shows as 67%" with scenarios {
  setup = Setup {
    seed: 11,
    day: 121,
    errand: :patrol,
    mood: :brisk,
    respect: 5,
    ledger: [page(:blink, kept: 84, bluffs: 21)],
    score: Score { you: 24, her: 90 },
  }

  offer = "ears aside\ntail up\nslow blink\nshow\n"
  with_program(() => {
    write_file("cats", setup.saved())
    expect run_command("cats", input: "{offer}yield\nstatus\n{offer}")
      == transcript("trust-just-enough")
  })
}
