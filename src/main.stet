// After You, Said the Cat: reads the player's commands a line at a time, and prints what happens.
import io
import ./session { Session }

fn main() {
  var sitting = Session.new(), input = io.stdin()
  while not sitting.has_quit {
    line = input.read_line() else break
    print(sitting.respond(line.utf8_lossy()))
  }
}

fn print(lines: [Text]) {
  for line in lines { Console.print(line) }
}
