// After You, Said the Cat: reads the player's commands a line at a time, and prints what happens.
import cli
import io
import ./game { Game }
import ./scene { Seed }
import ./session { Session }

// Negotiate a narrow hallway in ears, tail and blinks.
data Options {
  seed: Seed?,  // the same number gives the same days
}

Options is cli.Cli { seed as "--seed NUMBER" }

fn main() -> u8 {
  options = cli.read<Options>("after-you") catch e { return cli.report(e) }
  play(Game(options.seed else Seed(Random.below(1 << 32))))
  0
}

fn play(take game: Game) {
  var sitting = Session(game), input = io.stdin()
  print(sitting.welcome())
  while not sitting.has_quit {
    line = input.read_line() else break
    print(sitting.respond(line.utf8_lossy()))
  }
}

fn print(lines: [Text]) {
  for line in lines { Console.print(line) }
}
