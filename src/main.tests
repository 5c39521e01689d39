// The command line and the loop that reads lines, and how any test runs the whole program.
import server/scenarios { CommandResult, run_command }

// Runs the scene on a simulated machine, where `run_command` starts the real main.
pub fn with_program(scene: fn()) { scenarios.run(main, autostart: false, scene) }

const transcripts = embed "../test/transcripts/"

// A run that prints just what's in this file of test/transcripts, and succeeds.
pub fn transcript(name: Str) -> CommandResult {
  (_, printed) = transcripts.first_where(((file, _)) => file == "{name}.txt")
    else panic("there's no transcript {name}")
  CommandResult { stdout: printed.utf8_lossy() }
}

test "a day is played from the first gesture to the verdict, until the player quits"
    with scenarios {
  with_program(() => {
    played = run_command("--seed 1", input: "ears flat\n\nblink\nshow\nhold\nquit\ntail up\n")
    expect played == transcript("first-day")
  })
}

test "a seed has to be a number" with scenarios {
  with_program(() => { expect run_command("--seed tuna").exit_code == 2 })
}

test "a line that isn't text is refused like any other nonsense" with scenarios {
  with_program(() => {
    played = run_command("", input: [0xff, 0x1b, '\n'])
    expect played.exit_code == 0
    expect played.stdout.contains("No cat has ever done that.")
  })
}

test "help, the lists of gestures and nonsense are answered, whatever the case and spacing"
    with scenarios {
  input = "help\ntail\nears up\npaw sofa\nmeow\n\n  EARS \t Flat \r\nlook\nAfter you\nquit\npush\n"
  with_program(() => {
    expect run_command("--seed 1", input: input) == transcript("questions")
  })
}

const readme: [u8] = embed "../README.md"

test "the README's example runs as shown" with scenarios {
  input = "blink\nshow\nyield\nyield\nblink\nshow\nblink\nshow\n"
  expect readme.contains("printf '{input.replace("\n", `\n`)}' | tmp/main --seed 1\n")
  with_program(() => {
    expect readme.contains("```text\n{run_command("--seed 1", input: input).stdout}```\n")
  })
}
