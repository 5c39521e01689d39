// Keeps a game in a file between sittings.
import io
import json
import ./game { Game }

pub table Problem | message: LogLine {
  not_a_game      | "it isn't a saved game, so it was left alone"
  changed         | "something else has changed it, so this move wasn't saved"
}

// `contents` is what this sitting last read or wrote, or none if there was no file.
pub type SaveFile { path: Path, contents: List<u8>? }

pub fn SaveFile.open(take path: Path) -> SaveFile {
  contents = io.read(path) catch io.Error { reason: :missing, .. } {
    return SaveFile { path, contents: none }
  }

  SaveFile { path, contents }
}

// Returns none if nothing has been saved yet.
pub fn SaveFile.game(self) -> Game? {
  contents = try @contents
  game = json.decode_saved<Game>(contents) catch _ { fail Problem.not_a_game }
  if not has_every_part(contents) or not game.has_plausible_counts() { fail Problem.not_a_game }
  game
}

// Every version has saved all of these. They have defaults, which decoding puts in place of any
// that are missing, so it would take a damaged game for a whole one. It refuses any other gap
// itself.
fn has_every_part(contents: [u8]) -> Bool {
  saved = json.parse(contents) catch _ { return false }
  pages = saved.at("memory").at("records").as_list() else return false
  has_all(saved.root(), ["day", "today", "treaties"])
    and has_all(saved.at("talks"), ["latest", "seen"])
    and has_all(saved.at("relations"), ["goodwill", "respect"])
    and has_all(saved.at("score"), ["you", "her"])
    and pages.all(page => has_all(page.item(1), ["kept", "bluffs"]))
}

fn has_all(object: json.Node, names: [Str]) -> Bool {
  names.all(name => object.at(name).has_value())
}

// Refuses to write over the moves of another sitting that has the same file open.
pub fn SaveFile.store(edit self, game: Game) {
  encoded = json.encode(game).into_bytes()
  io.update(@path, found => {
    if found != @contents { fail Problem.changed }
    encoded
  })

  @contents = encoded
}
