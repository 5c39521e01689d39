// After You, Said the Cat: reads the player's commands a line at a time, and prints what happens.
import cli
import io
import ./game { Game }
import ./save_file { Problem, SaveFile }
import ./scene { Seed }
import ./session { Session }

// Negotiate a narrow hallway in ears, tail and blinks.
data Options {
  file: cli.File?,  // keep the game in this file, and go on from it next time
  seed: Seed?,      // for a new game: the same number and moves give the same days
}

Options is cli.Cli { file as "FILE", seed as "--seed NUMBER" }

fn main() -> u8 {
  options = cli.read<Options>("after-you") catch e { return cli.report(e) }
  play(options) catch e {
    return match e {
      Problem(problem) => io.report(1, "after-you: can't use the file: {problem.message}")
      io.Error(reason) => io.report(1, "after-you: {reason}")
    }
  }

  0
}

fn play(options: Options) {
  var file: SaveFile? = if options.file is some(named) { SaveFile.open(named.path()) } else { none }
  var sitting = Session(file?.game() else Game(options.seed else Seed(Random.below(1 << 32))))
  var input = io.stdin()

  // Saving at once finds a file that can't be written before the player has anything to lose.
  if edit file is some(open) { open.store(sitting.game) }
  print(sitting.welcome())
  while not sitting.has_quit {
    line = input.read_line() else break
    before = copy sitting.game
    reply = sitting.respond(line.utf8_lossy())

    // A move is saved before it's told, so whatever the player has read, she remembers.
    if sitting.game != before and edit file is some(open) { open.store(sitting.game) }
    print(reply)
  }
}

fn print(lines: [Text]) {
  for line in lines { Console.print(line) }
}
