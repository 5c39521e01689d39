import server/scenarios { run_command, write_file }
import ../game { Score }
import ../hallway { Errand }
import ../helpers {
  Setup, all_bargains, all_poses_and_paws, end_of_day, lines_for, page, play, pose_of, reply_to,
  unwrapped,
}
import ../main { transcript, with_program }
import ../narration { evening, morning }
import ../pose { Gesture }
import ../sight { Cover }
import ../treaty { Bargain }
import ../treaty_narration

const bowl_for_radiator = Bargain { yours: :bowl, hers: :radiator }

const radiator_for_bowl = Bargain { yours: :radiator, hers: :bowl }

// A hallway day on which she would sign a bargain, but not the player's precedence.
fn ripe_for_a_bargain() -> Setup {
  Setup {
    seed: 6,
    day: 13,
    errand: :patrol,
    mood: :brisk,
    goodwill: 6,
    respect: 5,
    ledger: [page(:blink, kept: 4), page(:low, kept: 3)],
  }
}

// The lines that offer this bargain on a day when one of its matters has come up.
fn offer_of(bargain: Bargain, today: Matter) -> List<Text> {
  if today == bargain.yours {
    ["flat", "up", "paw {bargain.hers.name}"]
  } else {
    ["aside", "up", "paw {bargain.yours.name}"]
  }
}

// Proposing and signing.

test "a bargain is drafted at one sitting, signed at the next and broken at a third"
    with scenarios {
  setup = Setup {
    seed: 14,
    day: 7,
    errand: :patrol,
    mood: :brisk,
    goodwill: 3,
    respect: 4,
    ledger: [page(:blink, kept: 3)],
    score: Score { you: 2, her: 3 },
  }

  with_program(() => {
    write_file("cats", setup.saved())
    expect run_command("cats", input: "ears flat\npaw bowl\ntail up\nshow\n")
      == transcript("bargain-drafted")
    expect run_command("cats", input: "slow blink\nshow\nstatus\nyield\n")
      == transcript("bargain-signed")
    expect run_command("cats", input: "hold\nstatus\n") == transcript("bargain-broken")
  })
}

test "a bargain is signed just when the subtitle assented to it, and then nothing else is" {
  var opened = Setup { cover: each(Cover.all) }.sitting()
  _ = play(edit opened, [
    each("aside", "forward", "flat"),
    "up",
    each("paw bowl", "relax paw"),
    "show",
    "relax",
  ])
  for pose in all_poses_and_paws().filter(pose => pose.eyes == :blink) {
    var sitting = copy opened
    said = play(edit sitting, lines_for(pose))
    _ = play(edit sitting, ["show"])
    for bargain in all_bargains() {
      words = "the {bargain.yours.name} shall be mine, and the {bargain.hers.name} yours"
      expect said.contains("I hereby assent that {words}.") == (sitting.game.bargain == bargain)
    }

    expect said.contains("I merely draw attention")
      == (pose.paw is not none and not said.contains("I propose, as the Grand Bargain"))
  }
}

test "a blink at a bargain that she declines doesn't sign her counteroffer" with scenarios {
  setup = Setup {
    seed: 14,
    day: 9,
    errand: :tuna,
    mood: :prickly,
    goodwill: 7,
    respect: 3,
    ledger: [page(:blink, kept: 3)],
  }

  input = "ears aside\ntail up\npaw hallway\nslow blink\nshow\n"
    + "ears flat\ntail up\npaw hallway\nshow\nslow blink\nshow\n"
  with_program(() => {
    write_file("cats", setup.saved())
    expect run_command("cats", input: input) == transcript("bargain-declined")
  })
}

test "a word at just two thirds gets no bargain, until true signals raise it" with scenarios {
  setup = Setup {
    seed: 17,
    day: 7,
    errand: :patrol,
    mood: :brisk,
    goodwill: 7,
    respect: 5,
    ledger: [page(:blink, kept: 3), page(:low, kept: 1), page(:staring, kept: 0, bluffs: 1)],
  }

  input = "ears aside\ntail up\npaw bowl\nshow\nyield\n"
    + "ears aside\ntail up\npaw bowl\nslow blink\nshow\nhold\n"
  with_program(() => {
    write_file("cats", setup.saved())
    expect run_command("cats", input: input) == transcript("word-doubted")
  })
}

test "neither cat can have a bargain's half signed as a treaty of its own" {
  (bargain, ears) = each((bowl_for_radiator, Gesture.aside), (radiator_for_bowl, Gesture.flat))
  expect reply_to(Setup { bargain }.game(), [ears, :up, :blink])
    .ends_with("She declines: those are the terms that you already have.")
}

test "a paw merely draws attention when it's alone, under the coat or at today's matter"
    with scenarios {
  setup = Setup {
    seed: 9,
    day: 8,
    errand: :nap,
    cover: :coat,
    goodwill: 7,
    respect: 4,
    ledger: [page(:blink, kept: 3)],
  }

  input = "paw bowl\nshow\npaw radiator\nrelax paw\n"
    + "ears flat\ntail up\npaw bowl\nslow blink\nshow\n"
    + "ears flat\ntail up\npaw bowl\nyield\n"
  with_program(() => {
    write_file("cats", setup.saved())
    expect run_command("cats", input: input) == transcript("idle-paw")
  })
}

// Leaving the table.

test "a bargain's draft lapses unless the very next pose assents" {
  var sitting = Setup {}.sitting()
  expect play(edit sitting, ["flat", "up", "paw bowl", "show"])
    .contains("On the table: The radiator")
  _ = play(edit sitting, [each("show", "hold"), "blink", "show"])
  expect sitting.game.treaties.is_empty()
}

test "the player is told just when a showing takes a bargain off the table, and signs nothing" {
  var opened = Setup { cover: each(Cover.all) }.sitting()
  _ = play(edit opened, [each("aside", "forward", "flat"), "up", "paw bowl", "show"])
  had_bargain = opened.game.talks.draft is some(:bargain(_))
  news = "The Grand Bargain is off the table."
  for pose in all_poses_and_paws() {
    var sitting = copy opened
    told = play(edit sitting, ["relax"] + lines_for(pose) + ["show"])
    is_dropped = had_bargain
      and sitting.game.bargain is none
      and sitting.game.talks.draft is not some(:bargain(_))
    expect told.count(news) == if is_dropped { 1 } else { 0 }
  }

  expect not play(edit opened, [each("yield", "hold", "push")]).contains(news)
}

test "a bargain that leaves the table is announced, and it takes a further blink to sign less"
    with scenarios {
  input = "ears flat\ntail up\npaw bowl\nshow\nrelax\nshow\n"
    + "ears aside\ntail up\npaw radiator\nshow\n"
  with_program(() => {
    write_file("cats", ripe_for_a_bargain().saved())
    expect run_command("cats", input: input) == transcript("bargain-withdrawn")
    expect run_command("cats", input: "tail up\nslow blink\nshow\nslow blink\nshow\n")
      == transcript("bargain-given-up")
  })
}

test "a proposal in place of a bargain is answered as usual, and its blink is still judged"
    with scenarios {
  input = "ears flat\ntail up\npaw bowl\nshow\ntail up\nslow blink\nshow\n"
    + "tail up\npaw bowl\nshow\nrelax ears\ntail up\nslow blink\nshow\nhold\n"
  with_program(() => {
    write_file("cats", ripe_for_a_bargain().saved())
    expect run_command("cats", input: input) == transcript("bargain-countered")
  })
}

test "a blink with the tail raised again at a bargain doesn't sign her half alone" with scenarios {
  input = "slow blink\nshow\nyield\n".repeat(2)
    + "hold\nhold\nears aside\ntail up\npaw bowl\nshow\n"
    + "tail up\nslow blink\nshow\ntail up\npaw bowl\nslow blink\nshow\n"
  with_program(() => {
    expect run_command("--seed 1", input: input) == transcript("bargain-not-halved")
  })
}

// Standing and ending.

test "the morning and the epilogue say what each half of a bargain is in exchange for" {
  her_day = Setup { treaties: [(:hallway, :turns)], bargain: bowl_for_radiator }.game()
  expect unwrapped(morning(her_day)).ends_with(
    "Under the Grand Bargain, and in exchange for the bowl, she goes first today. Yield, or you "
      + "break it."
  )
  expect unwrapped(morning(Setup { bargain: radiator_for_bowl }.game()))
    .ends_with("in exchange for the bowl, you go first today. Hold, and she will give way.")
  expect treaty_narration.epilogue(her_day)[2..5] == [
    "  hallway:  You take turns.",
    "  radiator: She goes first, in exchange for the bowl.",
    "  bowl:     You go first, in exchange for the radiator.",
  ]
  expect unwrapped(treaty_narration.epilogue(her_day)).contains("a Concert of Equals")
}

test "a bargain outlasts a breach of the third matter's treaty" {
  bargain = Bargain { yours: :hallway, hers: :bowl }
  var game = Setup { treaties: [(:radiator, :turns)], bargain }.game()
  expect not unwrapped(end_of_day(edit game, [], :push)).contains("Bargain")
  expect game.bargain == bargain
}

test "a breach ends all of a bargain, and costs what any breach does" {
  var game = Setup { treaties: [(:hallway, :turns)], bargain: bowl_for_radiator }.game()
  expect end_of_day(edit game, [], each(:hold, :push)) == [
    "It was her turn. You go first over her astonishment, and the treaty is void.",
    "The Grand Bargain is at an end, and the bowl has no treaty.",
    "  slow blink: A BLUFF. Her trust in it: 71% -> 55%",
    "  Goodwill 5/10 (-5), respect 10/10",
  ]
  expect game.bargain is none and game.treaties.keys() == [:hallway]
}

test "a new treaty on either half ends all of a bargain" {
  var game = Setup { bargain: each(bowl_for_radiator, radiator_for_bowl) }.game()
  before = copy game
  _ = game.show(pose_of([:up, :blink]))
  expect evening(before, game, :signing)[1]
    == "The Grand Bargain is at an end, and the bowl has no treaty."
  expect game.bargain is none and game.treaties.keys() == [:radiator]
}

test "a bargain replaces two treaties, and a new treaty on one of its matters ends it"
    with scenarios {
  setup = Setup {
    seed: 14,
    day: 7,
    errand: :patrol,
    mood: :brisk,
    goodwill: 8,
    respect: 4,
    ledger: [page(:blink, kept: 3)],
    treaties: [(:hallway, :turns), (:radiator, :turns), (:bowl, :she_first)],
  }

  input = "ears flat\ntail up\npaw bowl\nshow\ntail up\npaw radiator\nslow blink\nshow\n"
    + "yield\nyield\ntail up\nslow blink\nshow\n"
  with_program(() => {
    write_file("cats", setup.saved())
    expect run_command("cats", input: input) == transcript("bargain-replaced")
  })
}

test "a new bargain ends the old one, and the evening names only a matter that's left out" {
  earlier = each(all_bargains())
  later = each(all_bargains())
  errand = each(Errand.all.filter(errand => later.traded_for(errand.matter) is not none))
  var sitting = Setup { errand, bargain: earlier }.sitting()
  told = play(edit sitting, offer_of(later, errand.matter) + ["blink", "show"])
  if later.yours == earlier.yours or later.hers == earlier.hers {
    expect told.contains("She declines: a bargain has to give each of you something new.")
    expect sitting.game.bargain == earlier
    return
  }

  expect sitting.game.bargain == later and sitting.game.treaties.size == 2
  expect sitting.game.relations.goodwill == 7
  is_reversed = later == Bargain { yours: earlier.hers, hers: earlier.yours }
  expect told.count("at an end") == if is_reversed { 0 } else { 1 }
  for matter in Matter.all {
    expect told.contains("at an end, and the {matter.name} has no treaty.")
      == (not is_reversed and matter != later.yours and matter != later.hers)
  }
}
