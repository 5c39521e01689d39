// These tests run the real main on a simulated machine.
import server/scenarios { CommandResult, run_command }

fn with_game(scene: fn()) { scenarios.run(main, autostart: false, scene) }

const first_day: [u8] = embed "../test/first-day.txt"

test "a day is played from the first gesture to the verdict, until the player quits"
    with scenarios {
  with_game(() => {
    played = run_command("--seed 1", input: "ears flat\n\nblink\nshow\nhold\nquit\ntail up\n")
    expect played == CommandResult { stdout: first_day.utf8_lossy() }
  })
}

test "a seed has to be a number" with scenarios {
  with_game(() => { expect run_command("--seed tuna").exit_code == 2 })
}

test "a line that isn't text is refused like any other nonsense" with scenarios {
  with_game(() => {
    played = run_command("", input: [0xff, 0x1b, '\n'])
    expect played.exit_code == 0
    expect played.stdout.contains("No cat has ever done that.")
  })
}
