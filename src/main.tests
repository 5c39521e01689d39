// These tests run the real main on a simulated machine.
import server/scenarios { CommandResult, run_command }

fn with_game(scene: fn()) { scenarios.run(main, autostart: false, scene) }

test "a pose is built a part at a time, until the player quits" with scenarios {
  with_game(() => {
    expect run_command("", input: "ears flat\n\nblink\nquit\ntail up\n") == CommandResult {
      stdout: """
        You: ears flat, tail relaxed, eyes relaxed
            "I am coming through, and regret in advance whatever is in the way."
        You: ears flat, tail relaxed, slow blink
            "I am coming through, and regret in advance whatever is in the way. I
            mean you no harm, apart from the harm described above."
        The talks are adjourned for a nap.

        """,
    }
  })
}

test "a line that isn't text is refused like any other nonsense" with scenarios {
  with_game(() => {
    played = run_command("", input: [0xff, 0x1b, '\n'])
    expect played.exit_code == 0
    expect played.stdout.contains("No cat has ever done that.")
  })
}
