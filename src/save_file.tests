// Keeping a game in its file, from one sitting to the next.
import server/scenarios {
  becomes_true, check_all_or_nothing, read_file, run_command, start_command, write_file,
}
import ./main { with_program }
import ./session { Session }

// Every move is saved, and the next sitting goes on from it.

test "a game that's saved after every move ends up the same as one played at a sitting"
    with scenarios {
  moves = ["flat\nshow\n", "yield\n", "blink\nshow\n", "yield\n", "blink\nshow\n", "blink\nshow\n"]
  with_program(() => {
    _ = run_command("whole --seed 1", input: moves.join(""))
    for move in moves {
      expect run_command("pieces --seed 1", input: move).exit_code == 0
    }

    expect read_file("pieces") == read_file("whole")
    expect run_command("pieces", input: "status\n").stdout.contains("bowl:     She goes first.")
  })
}

test "every move is saved, even one that only lets a draft lapse" with scenarios {
  lines = ["blink", "show", "yield", "yield", "blink", "show", "show", "blink", "show", "push"]
  played = lines[..each(1..=lines.size)]
  var sitting = Session(Game(1))
  for line in played { _ = sitting.respond(line) }
  with_program(() => {
    _ = run_command("cats --seed 1", input: played.join("\n"))
    expect json.decode_saved<Game>(read_file("cats") else "") == sitting.game
  })
}

test "a saved game keeps its own seed" with scenarios {
  week = "yield\n".repeat(7)
  with_program(() => {
    for name in ["same", "other"] { _ = run_command("{name} --seed 1") }
    played = run_command("same --seed 1", input: week)
    expect run_command("other --seed 2", input: week) == played
    expect run_command("--seed 2", input: week) != played
  })
}

test "quitting doesn't make her forget a signal" with scenarios {
  with_program(() => {
    _ = run_command("cats", input: "flat\nshow\nquit\n")
    resumed = run_command("cats", input: "yield\n").stdout
    expect resumed.contains("Today she has already seen: ears flat.")
    expect resumed.contains("ears flat: A BLUFF")
  })
}

test "a gesture that was shown is still there in the next sitting" with scenarios {
  with_program(() => {
    _ = run_command("cats --seed 1", input: "flat\nshow\nquit\n")
    expect run_command("cats").stdout.contains("You: ears flat, tail relaxed, eyes relaxed")
    resumed = run_command("cats", input: "lashing\nshow\n").stdout
    expect resumed.contains("What she thinks you'll do: yield 5%, hold 5%, push 88%.")
  })
}

// No move is lost to a failure, or written over.

test "whatever fails, a move is saved whole or not at all" with scenarios {
  with_program(() => {
    _ = run_command("cats --seed 1")
    check_all_or_nothing("cats", input: "flat\nshow\n")
  })
}

test "a file that changes during play is left alone, and the move isn't told" with scenarios {
  with_program(() => {
    sitting = start_command("cats --seed 1")
    expect becomes_true(5s, () => sitting.stdout().contains("Day 1"))
    welcome = sitting.stdout()
    write_file("cats", "Dear diary")
    sitting.type_text("push\n")
    expect sitting.wait_for_exit(1m) == 1
    expect sitting.stdout() == welcome
    expect read_file("cats") == "Dear diary"
  })
}

test "of two sittings that move at once in one file, one is saved and the other is told"
    with scenarios {
  with_program(() => {
    _ = run_command("cats --seed 1")
    sittings = [start_command("cats"), start_command("cats")]
    expect becomes_true(5s, () => sittings.all(sitting => sitting.stdout().contains("Day 1")))
    sittings[0].type_text("yield\nquit\n")
    sittings[1].type_text("push\nquit\n")
    codes = sittings.map(sitting => sitting.wait_for_exit(1m))
    expect codes == [0, 1] or codes == [1, 0]
    score = if codes[0] == 0 { "you 0, the Duchess 1" } else { "you 1, the Duchess 0" }
    expect run_command("cats", input: "status\n").stdout.contains(score)
  })
}
