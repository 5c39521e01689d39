// What a saved game must be, and how an earlier version's is read.
part of game

pub Game is Json { is_saved = true }

// Returns none unless this is a whole game that could have been played. Decoding tests the rules of
// the types themselves, such as that a bargain has both halves.
pub fn Game.from_saved(contents: [u8]) -> Game? {
  game = json.decode_saved<Game>(contents) catch _ { return none }
  if has_every_part(contents) and game.has_plausible_counts() { game } else { none }
}

// Decoding refuses a file that lacks a field, unless the field has a default. It fills that one in,
// and so would take a damaged game for a whole one. This lists the fields that have a default and
// that every version has saved.
//
// So a saved type's field belongs here if you give it a default, and every version has saved it. A
// new field doesn't, or older games would be refused. Add that to `optional_pieces` in the tests.
fn has_every_part(contents: [u8]) -> Bool {
  saved = json.parse(contents) catch _ { return false }
  pages = saved.at("memory").at("records").as_list() else return false
  has_all(saved.root(), ["day", "today", "treaties"])
    and has_all(saved.at("talks"), ["latest", "seen"])
    and has_all(saved.at("relations"), ["goodwill", "respect"])
    and has_all(saved.at("score"), ["you", "her"])
    and pages.all(page => has_all(page.item(1), ["kept", "bluffs"]))
}

fn has_all(object: json.Node, names: [Str]) -> Bool {
  names.all(name => object.at(name).has_value())
}

// No game gets this far, and her arithmetic has room for a thousand times as many days.
const implausible_day = 1_000_000_000

// Each count rises by at most one a day.
fn Game.has_plausible_counts(self) -> Bool {
  @day < implausible_day and @score.you + @score.her < @day and Gesture.all.all(gesture => {
    record = @memory.record(gesture)
    record.kept + record.bluff_count() < @day
  })
}

pub Talks is Json {
  version = 2
  fn upgrade(take old: TalksV1) -> Talks {
    Talks { latest: old.latest, seen: old.seen, draft: old.draft.map(terms => Deal.single(terms)) }
  }
}

// Talks as they were saved before there were bargains.
data TalksV1 {
  latest: Sight = Sight(Pose {}, :nothing),
  seen: Set<Gesture> = Set(),
  draft: Terms? = none,
}

pub TalksV1 is Json
