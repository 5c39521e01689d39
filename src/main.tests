// These tests run the real main on a simulated machine.
import server/scenarios { CommandResult, run_command, write_file }
import ./game { Score }
import ./hallway { Matter }
import ./helpers { Setup, page, treaties_on }
import ./memory { Record }

// Runs the scene on a simulated machine, where `run_command` starts the real main.
pub fn with_program(scene: fn()) { scenarios.run(main, autostart: false, scene) }

const transcripts = embed "../test/transcripts/"

// A run that prints just what's in this file of test/transcripts, and succeeds.
pub fn transcript(name: Str) -> CommandResult {
  (_, printed) = transcripts.first_where(((file, _)) => file == "{name}.txt")
    else panic("there's no transcript {name}")
  CommandResult { stdout: printed.utf8_lossy() }
}

test "a day is played from the first gesture to the verdict, until the player quits"
    with scenarios {
  with_program(() => {
    played = run_command("--seed 1", input: "ears flat\n\nblink\nshow\nhold\nquit\ntail up\n")
    expect played == transcript("first-day")
  })
}

test "a seed has to be a number" with scenarios {
  with_program(() => { expect run_command("--seed tuna").exit_code == 2 })
}

test "a line that isn't text is refused like any other nonsense" with scenarios {
  with_program(() => {
    played = run_command("", input: [0xff, 0x1b, '\n'])
    expect played.exit_code == 0
    expect played.stdout.contains("No cat has ever done that.")
  })
}

// She goes first in everything, and has neither goodwill nor respect.
fn doormat() -> Setup {
  Setup {
    seed: 6,
    day: 7,
    errand: :patrol,
    mood: :gracious,
    goodwill: 0,
    respect: 0,
    ledger: [page(:blink, kept: 3)],
    treaties: treaties_on([:bowl, :radiator, :hallway], :she_first),
  }
}

test "the Doormat wins respect by keeping the treaties, and then a treaty of turns" with scenarios {
  with_program(() => {
    write_file("cats", doormat().saved())
    expect run_command("cats", input: "yield\n".repeat(5)) == transcript("doormat-keeps-treaties")
    expect run_command("cats", input: "yield\ntail up\nslow blink\nshow\n")
      == transcript("doormat-wins-turns")
  })
}

test "keeping a treaty wins respect on her turn, and not on the player's" with scenarios {
  setup = Setup {
    seed: 6,
    day: 7,
    errand: :patrol,
    mood: :gracious,
    goodwill: 5,
    respect: 2,
    ledger: [page(:blink, kept: 3)],
    treaties: [(:hallway, :turns), (:radiator, :turns), (:bowl, :you_first)],
    your_turns: [:hallway],
  }

  with_program(() => {
    write_file("cats", setup.saved())
    expect run_command("cats", input: "hold\nyield\nhold\n") == transcript("both-keep-treaties")
  })
}

test "any breach proves the blink false, but only a push proves a raised tail false"
    with scenarios {
  (conduct, name) = each(("hold", "breach-by-holding"), ("push", "breach-by-pushing"))
  with_program(() => {
    write_file("cats", doormat().saved())
    expect run_command("cats", input: "tail up\nshow\n{conduct}\n") == transcript(name)
  })
}

test "holding wins 1 respect if she holds too, and loses 1 if she pushes through" with scenarios {
  with_program(() => {
    expect run_command("--seed 3", input: "hold\nhold\n") == transcript("both-hold")
    expect run_command("--seed 7", input: "hold\nhold\nhold\n") == transcript("she-pushes-through")
  })
}

test "high respect stays as it is, and precedence on one matter makes a Great Power"
    with scenarios {
  setup = Setup {
    seed: 6,
    day: 7,
    errand: :patrol,
    mood: :gracious,
    goodwill: 9,
    respect: 8,
    ledger: [page(:blink, kept: 3)],
    treaties: treaties_on(Matter.all, :turns),
  }

  with_program(() => {
    write_file("cats", setup.saved())
    expect run_command("cats", input: "yield\nyield\nears flat\ntail up\nslow blink\nshow\n")
      == transcript("great-power")
  })
}

test "the Sun Cat isn't invited to improve the terms" with scenarios {
  setup = Setup {
    seed: 6,
    day: 24,
    errand: :breakfast,
    mood: :gracious,
    goodwill: 9,
    respect: 8,
    ledger: [page(:blink, kept: 3)],
    treaties: [(:hallway, :you_first), (:radiator, :you_first)],
  }

  with_program(() => {
    write_file("cats", setup.saved())
    expect run_command("cats", input: "ears flat\ntail up\nslow blink\nshow\n")
      == transcript("sun-cat")
  })
}

test "a paw merely draws attention when it's alone, under the coat or at today's matter"
    with scenarios {
  setup = Setup {
    seed: 9,
    day: 8,
    errand: :nap,
    cover: :coat,
    goodwill: 7,
    respect: 4,
    ledger: [page(:blink, kept: 3)],
  }

  input = "paw bowl\nshow\npaw radiator\nrelax paw\n"
    + "ears flat\ntail up\npaw bowl\nslow blink\nshow\n"
    + "ears flat\ntail up\npaw bowl\nyield\n"
  with_program(() => {
    write_file("cats", setup.saved())
    expect run_command("cats", input: input) == transcript("idle-paw")
  })
}

test "a bargain is drafted at one sitting, signed at the next and broken at a third"
    with scenarios {
  setup = Setup {
    seed: 14,
    day: 7,
    errand: :patrol,
    mood: :brisk,
    goodwill: 3,
    respect: 4,
    ledger: [page(:blink, kept: 3)],
    score: Score { you: 2, her: 3 },
  }

  with_program(() => {
    write_file("cats", setup.saved())
    expect run_command("cats", input: "ears flat\npaw bowl\ntail up\nshow\n")
      == transcript("bargain-drafted")
    expect run_command("cats", input: "slow blink\nshow\nstatus\nyield\n")
      == transcript("bargain-signed")
    expect run_command("cats", input: "hold\nstatus\n") == transcript("bargain-broken")
  })
}

test "a blink at a bargain that she declines doesn't sign her counteroffer" with scenarios {
  setup = Setup {
    seed: 14,
    day: 9,
    errand: :tuna,
    mood: :prickly,
    goodwill: 7,
    respect: 3,
    ledger: [page(:blink, kept: 3)],
  }

  input = "ears aside\ntail up\npaw hallway\nslow blink\nshow\n"
    + "ears flat\ntail up\npaw hallway\nshow\nslow blink\nshow\n"
  with_program(() => {
    write_file("cats", setup.saved())
    expect run_command("cats", input: input) == transcript("bargain-declined")
  })
}

test "a word at just two thirds gets no bargain, until true signals raise it" with scenarios {
  setup = Setup {
    seed: 17,
    day: 7,
    errand: :patrol,
    mood: :brisk,
    goodwill: 7,
    respect: 5,
    ledger: [page(:blink, kept: 3), page(:low, kept: 1), page(:staring, kept: 0, bluffs: 1)],
  }

  input = "ears aside\ntail up\npaw bowl\nshow\nyield\n"
    + "ears aside\ntail up\npaw bowl\nslow blink\nshow\nhold\n"
  with_program(() => {
    write_file("cats", setup.saved())
    expect run_command("cats", input: input) == transcript("word-doubted")
  })
}

test "a bargain replaces two treaties, and a new treaty on one of its matters ends it"
    with scenarios {
  setup = Setup {
    seed: 14,
    day: 7,
    errand: :patrol,
    mood: :brisk,
    goodwill: 8,
    respect: 4,
    ledger: [page(:blink, kept: 3)],
    treaties: [(:hallway, :turns), (:radiator, :turns), (:bowl, :she_first)],
  }

  input = "ears flat\ntail up\npaw bowl\nshow\ntail up\npaw radiator\nslow blink\nshow\n"
    + "yield\nyield\ntail up\nslow blink\nshow\n"
  with_program(() => {
    write_file("cats", setup.saved())
    expect run_command("cats", input: input) == transcript("bargain-replaced")
  })
}

test "the third treaty brings an amnesty, and the next sitting judges a fresh page as new"
    with scenarios {
  setup = Setup {
    seed: 6,
    day: 19,
    errand: :patrol,
    mood: :brisk,
    respect: 5,
    ledger: [
      (:lashing, Record { kept: 1, bluffs: [5, 1, 0] }),
      page(:blink, kept: 5),
      (:flat, Record { kept: 0, bluffs: [6, 0, 0] }),
      page(:low, kept: 3),
    ],
    treaties: [(:radiator, :turns), (:bowl, :turns)],
    score: Score { you: 4, her: 9 },
  }

  input = "ears aside\ntail up\npaw bowl\nshow\nrelax\nstatus\ntail up\nslow blink\nshow\nstatus\n"
  with_program(() => {
    write_file("cats", setup.saved())
    expect run_command("cats", input: input) == transcript("amnesty-declared")
    expect run_command("cats", input: "status\nears flat\nshow\nyield\n")
      == transcript("amnesty-saved")
  })
}

test "a signing that leaves a matter unsettled brings no amnesty" with scenarios {
  setup = Setup {
    seed: 11,
    day: 13,
    errand: :patrol,
    mood: :brisk,
    goodwill: 8,
    respect: 4,
    ledger: [page(:blink, kept: 3), (:staring, Record { kept: 0, bluffs: [2, 1, 0] })],
    treaties: [(:bowl, :she_first)],
    score: Score { you: 2, her: 6 },
  }

  with_program(() => {
    write_file("cats", setup.saved())
    expect run_command("cats", input: "tail up\nslow blink\nshow\nstatus\n")
      == transcript("amnesty-short-of-peace")
  })
}

test "neither opening a game that's at peace nor signing new terms in it brings an amnesty"
    with scenarios {
  setup = Setup {
    seed: 6,
    day: 25,
    errand: :patrol,
    mood: :gracious,
    goodwill: 9,
    respect: 4,
    ledger: [page(:blink, kept: 8), (:aside, Record { kept: 2, bluffs: [0, 3, 1] })],
    treaties: [(:hallway, :she_first), (:radiator, :turns), (:bowl, :turns)],
    score: Score { you: 5, her: 14 },
  }

  with_program(() => {
    write_file("cats", setup.saved())
    expect run_command("cats", input: "status\ntail up\nslow blink\nshow\nstatus\n")
      == transcript("amnesty-already-at-peace")
  })
}

test "a bargain can bring an amnesty, and a peace that's lost and made again brings another"
    with scenarios {
  setup = Setup {
    seed: 9,
    day: 31,
    errand: :patrol,
    mood: :brisk,
    goodwill: 7,
    respect: 6,
    ledger: [
      (:narrowed, Record { kept: 0, bluffs: [1, 0, 0] }),
      page(:up, kept: 1, bluffs: 1),
      page(:blink, kept: 20),
      page(:low, kept: 14),
      page(:aside, kept: 12),
      (:flat, Record { kept: 2, bluffs: [1, 0, 0] }),
      (:wrapped, Record { kept: 0, bluffs: [1, 0, 1] }),
      (:forward, Record { kept: 3, bluffs: [1, 0, 0] }),
    ],
    treaties: [(:radiator, :turns)],
    score: Score { you: 8, her: 15 },
  }

  later = "eyes staring\nshow\nyield\nyield\ntail up\nslow blink\nshow\n"
    + "yield\nyield\nyield\ntail up\nslow blink\nshow\nstatus\n"
  with_program(() => {
    write_file("cats", setup.saved())
    expect run_command("cats", input: "ears flat\ntail up\npaw bowl\nslow blink\nshow\nstatus\n")
      == transcript("amnesty-by-bargain")
    expect run_command("cats", input: later) == transcript("amnesty-again")
  })
}

test "an amnesty never costs trust, so she will still sign on a blink that was once false"
    with scenarios {
  setup = Setup {
    day: 25,
    errand: :patrol,
    mood: :brisk,
    respect: 5,
    ledger: [
      page(:blink, kept: 20, bluffs: 1),
      (:aside, Record { kept: 5, bluffs: [0, 1, 0] }),
      (:low, Record { kept: 4, bluffs: [0, 1, 0] }),
    ],
    treaties: [(:radiator, :she_first), (:bowl, :she_first)],
  }

  with_program(() => {
    write_file("cats", setup.saved())
    told = run_command("cats", input: "tail up\nslow blink\nshow\nstatus\n").stdout
    expect told.contains("\nAn amnesty is declared. She starts a fresh page for: tail low.\n")
    expect told.contains("ears aside     I'll yield       5      1    69%")
    expect told.contains("tail low       I'll yield       0      0    66%")
    expect told.contains("slow blink     I won't push    20      1    85%")
    expect run_command("cats", input: "tail up\nslow blink\nshow\n").stdout
      .contains("SIGNED: the Radiator Accord.")
  })
}

test "a blink with the tail raised again at a bargain doesn't sign her half alone" with scenarios {
  input = "slow blink\nshow\nyield\n".repeat(2)
    + "hold\nhold\nears aside\ntail up\npaw bowl\nshow\n"
    + "tail up\nslow blink\nshow\ntail up\npaw bowl\nslow blink\nshow\n"
  with_program(() => {
    expect run_command("--seed 1", input: input) == transcript("bargain-not-halved")
  })
}

// A hallway day on which she would sign a bargain, but not the player's precedence.
fn ripe_for_a_bargain() -> Setup {
  Setup {
    seed: 6,
    day: 13,
    errand: :patrol,
    mood: :brisk,
    goodwill: 6,
    respect: 5,
    ledger: [page(:blink, kept: 4), page(:low, kept: 3)],
  }
}

test "a bargain that leaves the table is announced, and it takes a further blink to sign less"
    with scenarios {
  input = "ears flat\ntail up\npaw bowl\nshow\nrelax\nshow\n"
    + "ears aside\ntail up\npaw radiator\nshow\n"
  with_program(() => {
    write_file("cats", ripe_for_a_bargain().saved())
    expect run_command("cats", input: input) == transcript("bargain-withdrawn")
    expect run_command("cats", input: "tail up\nslow blink\nshow\nslow blink\nshow\n")
      == transcript("bargain-given-up")
  })
}

test "a proposal in place of a bargain is answered as usual, and its blink is still judged"
    with scenarios {
  input = "ears flat\ntail up\npaw bowl\nshow\ntail up\nslow blink\nshow\n"
    + "tail up\npaw bowl\nshow\nrelax ears\ntail up\nslow blink\nshow\nhold\n"
  with_program(() => {
    write_file("cats", ripe_for_a_bargain().saved())
    expect run_command("cats", input: input) == transcript("bargain-countered")
  })
}

test "a blink that she has only just come to trust shows as 67%" with scenarios {
  setup = Setup {
    seed: 11,
    day: 121,
    errand: :patrol,
    mood: :brisk,
    respect: 5,
    ledger: [page(:blink, kept: 84, bluffs: 21)],
    score: Score { you: 24, her: 90 },
  }

  offer = "ears aside\ntail up\nslow blink\nshow\n"
  with_program(() => {
    write_file("cats", setup.saved())
    expect run_command("cats", input: "{offer}yield\nstatus\n{offer}")
      == transcript("trust-just-enough")
  })
}

test "help, the lists of gestures and nonsense are answered, whatever the case and spacing"
    with scenarios {
  input = "help\ntail\nears up\npaw sofa\nmeow\n\n  EARS \t Flat \r\nlook\nAfter you\nquit\npush\n"
  with_program(() => {
    expect run_command("--seed 1", input: input) == transcript("questions")
  })
}

test "mixed signals are qualified, and each is judged" with scenarios {
  input = "ears aside\ntail lashing\neyes away\nshow\neyes narrowed\nshow\nhold\n"
  with_program(() => {
    expect run_command("--seed 1", input: input) == transcript("mixed-signals")
  })
}

test "a tail behind the basket neither proposes nor is judged" with scenarios {
  input = "yield\nears aside\ntail lashing\nshow\ntail up\nslow blink\nshow\npush\n"
  with_program(() => {
    expect run_command("--seed 1", input: input) == transcript("basket")
  })
}

test "a blink in the glare neither signs nor is judged" with scenarios {
  setup = Setup {
    seed: 6,
    day: 13,
    errand: :patrol,
    mood: :brisk,
    cover: :glare,
    goodwill: 9,
    respect: 5,
    ledger: [page(:blink, kept: 4)],
  }

  with_program(() => {
    write_file("cats", setup.saved())
    expect run_command("cats", input: "tail up\nslow blink\nshow\nyield\n") == transcript("glare")
  })
}

test "a scuffle costs goodwill, wins respect and leaves her prickly" with scenarios {
  input = "push\npush\nears flat\ntail lashing\neyes staring\nshow\npush\n"
  with_program(() => {
    expect run_command("--seed 6", input: input) == transcript("scuffle")
  })
}

test "her precedence on one matter makes a Junior Partner" with scenarios {
  setup = Setup {
    seed: 6,
    day: 19,
    errand: :patrol,
    goodwill: 8,
    respect: 4,
    ledger: [page(:blink, kept: 5)],
    treaties: [(:radiator, :she_first), (:bowl, :turns)],
  }

  with_program(() => {
    write_file("cats", setup.saved())
    expect run_command("cats", input: "slow blink\nshow\nslow blink\nshow\n")
      == transcript("junior-partner")
  })
}
