// Keeps a game in a file between sittings.
import io
import json
import ./game { Game }

pub table Problem | message: LogLine {
  not_a_game      | "it isn't a saved game, so it was left alone"
  changed         | "something else has changed it, so this move wasn't saved"
}

// `contents` is what this sitting last read or wrote, or none if there was no file.
pub type SaveFile { path: Path, contents: List<u8>? }

pub fn SaveFile.open(take path: Path) -> SaveFile {
  contents = io.read(path) catch io.Error { reason: :missing, .. } {
    return SaveFile { path, contents: none }
  }

  SaveFile { path, contents }
}

// Returns none if nothing has been saved yet.
pub fn SaveFile.game(self) -> Game? { Game.from_saved(try @contents) else fail Problem.not_a_game }

// Refuses to write over the moves of another sitting that has the same file open.
pub fn SaveFile.store(edit self, game: Game) {
  encoded = json.encode(game).into_bytes()
  io.update(@path, found => {
    if found != @contents { fail Problem.changed }
    encoded
  })

  @contents = encoded
}
