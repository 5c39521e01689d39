import ./helpers { Setup, pose_of }
import ./pose { Conduct, Gesture, Pose }
import ./treaty { Bargain }

fn game_in(saved: Str) -> Game? { SaveFile { path: "cats", contents: concat([saved]) }.game() }

// Saved JSON in which the piece at `path` is missing or null.
data Damage { path: Text, saved: Text }

// These lists can have any length, so one that has lost an item is still whole.
const open_lists: List<Text> = ["/talks/seen", "/memory/records", "/treaties"]

// Every way to lose one piece of this value, at any depth.
fn damages(node: json.Node, path: Str) -> List<Damage> {
  var inner = List<(Text, Text, json.Node)>()  // each piece's path, label and value
  match node.value() {
    :object(members) => for member in members {
      inner.push(("{path}/{member.name}", "\"{member.name}\":", member.value))
    }
    :list(items) => for item in items { inner.push(("{path}/{inner.size}", "", item)) }
    else => return []
  }

  pieces = inner.map(((_, label, value)) => "{label}{value.json()}")
  is_list = node.value() is :list(_)
  var found = List<Damage>()
  for at, (place, label, value) in inner {
    if not open_lists.has(path) {
      found.push(Damage { path: place, saved: spliced(pieces, at, [], is_list) })
    }

    for damage in [Damage { path: place, saved: "null" }] + damages(value, place) {
      saved = spliced(pieces, at, ["{label}{damage.saved}"], is_list)
      found.push(Damage { ..damage, saved })
    }
  }

  found
}

// A list or an object of these pieces, with one of them replaced.
fn spliced(pieces: [Text], at: Int, instead: [Text], is_list: Bool) -> Text {
  inside = (pieces[..at] + instead + pieces[at + 1..]).join(",")
  if is_list { "[{inside}]" } else { "\{{inside}}" }
}

// What the game itself leaves out when there's none.
const optional_pieces: List<Text> = [
  "/talks/latest/pose/ears",
  "/talks/latest/pose/tail",
  "/talks/latest/pose/eyes",
  "/talks/draft",
  "/bargain",
]

// A game with something in every part: a pose, a drafted bargain, a ledger and a signed bargain.
fn full_game() -> Game {
  var game = Setup { errand: :patrol, bargain: Bargain { yours: :bowl, hers: :hallway } }.game()
  _ = game.show(Pose { ears: :flat, tail: :up, eyes: :staring, paw: :bowl })
  game
}

expect full_game().talks.draft is some(:bargain(_))

const earlier_version: [u8] = embed "../test/saves/tail-false-without-a-push.json"

test "a saved game is read if it's whole, and refused if it lacks any piece that's always saved" {
  saved = each(json.encode(Game(1)), json.encode(full_game()), earlier_version.utf8_lossy())
  expect game_in(saved) == json.decode_saved<Game>(saved)
  parsed = json.parse(saved)

  // The version isn't a piece of the game. Talks that have none are read as an earlier version's.
  damage = each(damages(parsed.root(), "").filter(damage => damage.path != "/talks/stet_version"))
  if optional_pieces.has(damage.path) {
    expect game_in(damage.saved) is not none
  } else {
    expect game_in(damage.saved) fails Problem.not_a_game
  }
}

test "whatever play saves is whole" (moves: List<(List<Gesture>, Conduct?)>) {
  var game = each(Game(1), full_game())
  for (gestures, conduct) in moves {
    if conduct is some(chosen) { _ = game.act(chosen) } else { _ = game.show(pose_of(gestures)) }
    expect game_in(json.encode(game)) == game
  }
}
