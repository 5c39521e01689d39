// These tests run the real main on a simulated machine.
import server/scenarios { CommandResult, run_command, write_file }
import ./hallway { Matter }
import ./helpers { Setup, page, treaties_on }

// Runs the scene on a simulated machine, where `run_command` starts the real main.
pub fn with_program(scene: fn()) { scenarios.run(main, autostart: false, scene) }

const transcripts = embed "../test/transcripts/"

// A run that prints just what's in this file of test/transcripts, and succeeds.
pub fn transcript(name: Str) -> CommandResult {
  (_, printed) = transcripts.first_where(((file, _)) => file == "{name}.txt")
    else panic("there's no transcript {name}")
  CommandResult { stdout: printed.utf8_lossy() }
}

test "a day is played from the first gesture to the verdict, until the player quits"
    with scenarios {
  with_program(() => {
    played = run_command("--seed 1", input: "ears flat\n\nblink\nshow\nhold\nquit\ntail up\n")
    expect played == transcript("first-day")
  })
}

test "a seed has to be a number" with scenarios {
  with_program(() => { expect run_command("--seed tuna").exit_code == 2 })
}

test "a line that isn't text is refused like any other nonsense" with scenarios {
  with_program(() => {
    played = run_command("", input: [0xff, 0x1b, '\n'])
    expect played.exit_code == 0
    expect played.stdout.contains("No cat has ever done that.")
  })
}

test "high respect stays as it is, and precedence on one matter makes a Great Power"
    with scenarios {
  setup = Setup {
    seed: 6,
    day: 7,
    errand: :patrol,
    mood: :gracious,
    goodwill: 9,
    respect: 8,
    ledger: [page(:blink, kept: 3)],
    treaties: treaties_on(Matter.all, :turns),
  }

  with_program(() => {
    write_file("cats", setup.saved())
    expect run_command("cats", input: "yield\nyield\nears flat\ntail up\nslow blink\nshow\n")
      == transcript("great-power")
  })
}

test "the Sun Cat isn't invited to improve the terms" with scenarios {
  setup = Setup {
    seed: 6,
    day: 24,
    errand: :breakfast,
    mood: :gracious,
    goodwill: 9,
    respect: 8,
    ledger: [page(:blink, kept: 3)],
    treaties: [(:hallway, :you_first), (:radiator, :you_first)],
  }

  with_program(() => {
    write_file("cats", setup.saved())
    expect run_command("cats", input: "ears flat\ntail up\nslow blink\nshow\n")
      == transcript("sun-cat")
  })
}

test "help, the lists of gestures and nonsense are answered, whatever the case and spacing"
    with scenarios {
  input = "help\ntail\nears up\npaw sofa\nmeow\n\n  EARS \t Flat \r\nlook\nAfter you\nquit\npush\n"
  with_program(() => {
    expect run_command("--seed 1", input: input) == transcript("questions")
  })
}

test "her precedence on one matter makes a Junior Partner" with scenarios {
  setup = Setup {
    seed: 6,
    day: 19,
    errand: :patrol,
    goodwill: 8,
    respect: 4,
    ledger: [page(:blink, kept: 5)],
    treaties: [(:radiator, :she_first), (:bowl, :turns)],
  }

  with_program(() => {
    write_file("cats", setup.saved())
    expect run_command("cats", input: "slow blink\nshow\nslow blink\nshow\n")
      == transcript("junior-partner")
  })
}
