import server/scenarios { run_command, write_file }
import ../game { Score }
import ../hallway { Matter }
import ../helpers { Setup, page, play, treaties_on }
import ../main { transcript, with_program }
import ../memory { Record }

// When there's an amnesty.

test "the third treaty brings an amnesty, and the next sitting judges a fresh page as new"
    with scenarios {
  setup = Setup {
    seed: 6,
    day: 19,
    errand: :patrol,
    mood: :brisk,
    respect: 5,
    ledger: [
      (:lashing, Record { kept: 1, bluffs: [5, 1, 0] }),
      page(:blink, kept: 5),
      (:flat, Record { kept: 0, bluffs: [6, 0, 0] }),
      page(:low, kept: 3),
    ],
    treaties: [(:radiator, :turns), (:bowl, :turns)],
    score: Score { you: 4, her: 9 },
  }

  input = "ears aside\ntail up\npaw bowl\nshow\nrelax\nstatus\ntail up\nslow blink\nshow\nstatus\n"
  with_program(() => {
    write_file("cats", setup.saved())
    expect run_command("cats", input: input) == transcript("amnesty-declared")
    expect run_command("cats", input: "status\nears flat\nshow\nyield\n")
      == transcript("amnesty-saved")
  })
}

test "a bargain can bring an amnesty, and a peace that's lost and made again brings another"
    with scenarios {
  setup = Setup {
    seed: 9,
    day: 31,
    errand: :patrol,
    mood: :brisk,
    goodwill: 7,
    respect: 6,
    ledger: [
      (:narrowed, Record { kept: 0, bluffs: [1, 0, 0] }),
      page(:up, kept: 1, bluffs: 1),
      page(:blink, kept: 20),
      page(:low, kept: 14),
      page(:aside, kept: 12),
      (:flat, Record { kept: 2, bluffs: [1, 0, 0] }),
      (:wrapped, Record { kept: 0, bluffs: [1, 0, 1] }),
      (:forward, Record { kept: 3, bluffs: [1, 0, 0] }),
    ],
    treaties: [(:radiator, :turns)],
    score: Score { you: 8, her: 15 },
  }

  later = "eyes staring\nshow\nyield\nyield\ntail up\nslow blink\nshow\n"
    + "yield\nyield\nyield\ntail up\nslow blink\nshow\nstatus\n"
  with_program(() => {
    write_file("cats", setup.saved())
    expect run_command("cats", input: "ears flat\ntail up\npaw bowl\nslow blink\nshow\nstatus\n")
      == transcript("amnesty-by-bargain")
    expect run_command("cats", input: later) == transcript("amnesty-again")
  })
}

test "a signing that leaves a matter unsettled brings no amnesty" with scenarios {
  setup = Setup {
    seed: 11,
    day: 13,
    errand: :patrol,
    mood: :brisk,
    goodwill: 8,
    respect: 4,
    ledger: [page(:blink, kept: 3), (:staring, Record { kept: 0, bluffs: [2, 1, 0] })],
    treaties: [(:bowl, :she_first)],
    score: Score { you: 2, her: 6 },
  }

  with_program(() => {
    write_file("cats", setup.saved())
    expect run_command("cats", input: "tail up\nslow blink\nshow\nstatus\n")
      == transcript("amnesty-short-of-peace")
  })
}

test "neither opening a game that's at peace nor signing new terms in it brings an amnesty"
    with scenarios {
  setup = Setup {
    seed: 6,
    day: 25,
    errand: :patrol,
    mood: :gracious,
    goodwill: 9,
    respect: 4,
    ledger: [page(:blink, kept: 8), (:aside, Record { kept: 2, bluffs: [0, 3, 1] })],
    treaties: [(:hallway, :she_first), (:radiator, :turns), (:bowl, :turns)],
    score: Score { you: 5, her: 14 },
  }

  with_program(() => {
    write_file("cats", setup.saved())
    expect run_command("cats", input: "status\ntail up\nslow blink\nshow\nstatus\n")
      == transcript("amnesty-already-at-peace")
  })
}

// What it does to her ledger.

test "after an amnesty, a gesture that has bluffed is as good as new" {
  (kept, bluffs) = each((0, 1), (1, 6), (3, 1), (4, 1), (8, 2))  // The last two are at just 4 in 6.
  var memory = Setup { day: 30, ledger: [page(each(Gesture.all), kept, bluffs)] }.game().memory
  memory.grant_amnesty()
  expect memory == Memory()
}

test "an amnesty leaves a gesture that was never false, or that she trusts more than a new one" {
  (kept, bluffs) = each((0, 0), (1, 0), (5, 1), (9, 2), (20, 1))
  before = Setup { day: 30, ledger: [page(each(Gesture.all), kept, bluffs)] }.game().memory
  var memory = copy before
  memory.grant_amnesty()
  expect memory == before
}

test "an amnesty never costs trust, so she will still sign on a blink that was once false"
    with scenarios {
  setup = Setup {
    day: 25,
    errand: :patrol,
    mood: :brisk,
    respect: 5,
    ledger: [
      page(:blink, kept: 20, bluffs: 1),
      (:aside, Record { kept: 5, bluffs: [0, 1, 0] }),
      (:low, Record { kept: 4, bluffs: [0, 1, 0] }),
    ],
    treaties: [(:radiator, :she_first), (:bowl, :she_first)],
  }

  with_program(() => {
    write_file("cats", setup.saved())
    told = run_command("cats", input: "tail up\nslow blink\nshow\nstatus\n").stdout
    expect told.contains("\nAn amnesty is declared. She starts a fresh page for: tail low.\n")
    expect told.contains("ears aside     I'll yield       5      1    69%")
    expect told.contains("tail low       I'll yield       0      0    66%")
    expect told.contains("slow blink     I won't push    20      1    85%")
    expect run_command("cats", input: "tail up\nslow blink\nshow\n").stdout
      .contains("SIGNED: the Radiator Accord.")
  })
}

// What the evening says of it.

test "a signing's evening names just the pages that changed, whatever is in her ledger" (
  pages: Map<Gesture, (u8, u8)>,
) {
  settled = [Matter.bowl, :hallway, :radiator][..each(1..=3)]  // Today's is the radiator.

  // She signs only if she trusts the blink, and it takes four true ones to make up for a false one.
  (true_blinks, false_blinks) = pages.get(:blink) else (0, 0)
  blink = page(:blink, Int(true_blinks) + 4 * Int(false_blinks) + 1, false_blinks)
  others = pages.filter_map((gesture, counts) => {
    if gesture is :blink { none } else { page(gesture, counts.0, counts.1) }
  })

  ledger = others + [blink]
  var sitting = Setup { day: 2000, ledger, treaties: treaties_on(settled, :she_first) }.sitting()
  before = copy sitting.game.memory
  told = play(edit sitting, ["up", "blink", "show"])
  after = sitting.game.memory
  changed = Gesture.all.filter(gesture => after.record(gesture) != before.record(gesture))
  names = changed.map(gesture => gesture.label()).join(", ")
  news = if changed.is_empty() {
    ""
  } else {
    "An amnesty is declared. She starts a fresh page for: {names}. "
  }

  expect told.contains("for now. Goodwill 7/10 (-3), respect 10/10 {news} ")
  expect changed.is_empty() or settled.size == 2
}

test "an amnesty with no gesture to name isn't mentioned" {
  var sitting = Setup { treaties: treaties_on([:hallway, :bowl], :turns) }.sitting()
  expect play(edit sitting, ["forward", "up", "blink", "show"])
    .contains("respect 10/10  *** PEACE IN OUR HALLWAY")
}
