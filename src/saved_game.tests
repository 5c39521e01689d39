// Which files open as a saved game, and which are refused.
import server/scenarios { CommandResult, read_file, run_command, write_file }
import ./helpers { Move, Setup, make_moves, pose_of }
import ./main { transcript, with_program }

const new_game: [u8] = embed "../test/saves/new-game.json"

const treaty_broken_by_holding: [u8] = embed "../test/saves/treaty-broken-by-holding.json"

const old_draft: [u8] = embed "../test/saves/draft-before-bargains.json"

// This was saved in the middle of a day. That version had judged a raised tail false after a hold,
// which play can no longer do.
const tail_false_without_a_push: [u8] = embed "../test/saves/tail-false-without-a-push.json"

const half_a_bargain: [u8] = embed "../test/saves/half-a-bargain.json"

// These lists can have any length, so one that has lost an item is still whole.
const open_lists: List<Text> = ["/talks/seen", "/memory/records", "/treaties"]

// What the game itself leaves out when there's none.
const optional_pieces: List<Text> = [
  "/talks/latest/pose/ears",
  "/talks/latest/pose/tail",
  "/talks/latest/pose/eyes",
  "/talks/draft",
  "/bargain",
]

// Saved JSON in which the piece at `path` is missing or null.
data Damage { path: Text, saved: Text }

// Every way to lose one piece of this value, at any depth.
fn damages(node: json.Node, path: Str) -> List<Damage> {
  var inner = List<(Text, Text, json.Node)>()  // each piece's path, label and value
  match node.value() {
    :object(members) => for member in members {
      inner.push(("{path}/{member.name}", "\"{member.name}\":", member.value))
    }
    :list(items) => for item in items { inner.push(("{path}/{inner.size}", "", item)) }
    else => return []
  }

  pieces = inner.map(((_, label, value)) => "{label}{value.json()}")
  is_list = node.value() is :list(_)
  var found = List<Damage>()
  for at, (place, label, value) in inner {
    if not open_lists.has(path) {
      found.push(Damage { path: place, saved: spliced(pieces, at, [], is_list) })
    }

    for damage in [Damage { path: place, saved: "null" }] + damages(value, place) {
      saved = spliced(pieces, at, ["{label}{damage.saved}"], is_list)
      found.push(Damage { ..damage, saved })
    }
  }

  found
}

// A list or an object of these pieces, with one of them replaced.
fn spliced(pieces: [Text], at: Int, instead: [Text], is_list: Bool) -> Text {
  inside = (pieces[..at] + instead + pieces[at + 1..]).join(",")
  if is_list { "[{inside}]" } else { "\{{inside}}" }
}

// A game with something in every part: a pose, a drafted bargain, a ledger and a signed bargain.
fn full_game() -> Game {
  var game = Setup { errand: :patrol, bargain: Bargain { yours: :bowl, hers: :hallway } }.game()
  _ = game.show(Pose { ears: :flat, tail: :up, eyes: :staring, paw: :bowl })
  game
}

expect full_game().talks.draft is some(:bargain(_))

// A new game's file, with these parts put in.
fn damaged_by(changes: Str) -> Text {
  var parts = Map<Text, Text>()
  for source in [new_game.utf8_lossy(), Text(changes)] {
    parsed = json.parse(source)
    for part in parsed.root().entries() { parts[part.name] = part.value.json() }
  }

  "\{{parts.map((name, value) => "\"{name}\":{value}").join(",")}}"
}

// So a file that's refused is refused for its damage.
expect Game.from_saved(damaged_by(`{}`)) == Game(1)

fn refusal() -> CommandResult {
  CommandResult {
    exit_code: 1,
    stderr: "after-you: can't use the file: it isn't a saved game, so it was left alone\n",
  }
}

// What play saves opens again.

test "any game that was played can be saved and read back" (seed: Seed, moves: List<Move>) {
  var game = Game(seed)
  make_moves(edit game, moves)
  expect json.decode_saved<Game>(json.encode(game)) == game
  expect game.has_plausible_counts()
}

test "a game that's ripe for bargains reads back after every move" (moves: List<Move>) {
  var game = Setup {}.game()
  for move in moves {
    make_moves(edit game, [move])
    expect json.decode_saved<Game>(json.encode(game)) == game
  }
}

test "whatever play saves is whole" (moves: List<(List<Gesture>, Conduct?)>) {
  var game = each(Game(1), full_game())
  for (gestures, conduct) in moves {
    if conduct is some(chosen) { _ = game.act(chosen) } else { _ = game.show(pose_of(gestures)) }
    expect Game.from_saved(json.encode(game)) == game
  }
}

// What an earlier version saved still opens.

test "a game that was saved with a treaty broken by holding is still read" with scenarios {
  with_program(() => {
    write_file("cats", treaty_broken_by_holding)
    resumed = run_command("cats", input: "blink\nshow\n").stdout
    expect resumed.contains("What she thinks you'll do: yield 38%, hold 38%, push 23%.")
  })
}

test "an older game goes on from where it was, with the same ledger" with scenarios {
  with_program(() => {
    write_file("cats", tail_false_without_a_push)
    resumed = run_command("cats", input: "status\ntail up\nshow\nhold\n").stdout
    expect resumed.contains("=== Day 13: the hallway ===")
    expect resumed.contains("Today she has already seen: tail up.")
    expect resumed.contains("tail up        I won't push     0      1    50%")
    expect resumed.contains("What she thinks you'll do: yield 36%, hold 36%, push 27%.")
    expect resumed.contains("tail up: proved true. Her trust in it: 50% -> 55%")
  })
}

test "a game from before there were bargains goes on from its pose and its draft" with scenarios {
  with_program(() => {
    write_file("cats", old_draft)
    expect run_command("cats", input: "slow blink\nshow\nstatus\n")
      == transcript("draft-before-bargains")
  })
}

test "a draft that was saved before there were bargains can still be signed" with scenarios {
  (terms, words) = each(
    ("she_first", "She goes first."),
    ("turns", "You take turns."),
    ("you_first", "You go first."),
  )
  with_program(() => {
    write_file("cats", old_draft.replace("you_first", terms))
    resumed = run_command("cats", input: "blink\nshow\n").stdout
    expect resumed.contains(
      "Today she has already seen: ears flat, tail up.\nOn the table: {words}"
    )
    expect resumed.contains("SIGNED: the Hallway Convention. {words}")
  })
}

// Anything else is refused.

test "a file that isn't a saved game is refused, and left alone" with scenarios {
  contents = each(
    Text(""),
    "Dear diary",
    `{"seed": 42}`,
    damaged_by(`{"whiskers":2}`),
    damaged_by(`{"day":13,"memory":{},"relations":{}}`),
    damaged_by(
      `{"day":13,"memory":{"records":[["blink",{"kept":4,"bluffs":[0,0,0]}],["flat",{"kept":0}]]}}`
    ),
    damaged_by(`{"day":9223372036854775807}`),
    damaged_by(`{"memory":{"records":[["flat",{"kept":72057594037927936,"bluffs":[0,0,0]}]]}}`),
    damaged_by(`{"talks":{"latest":{"pose":{"ears":"blink"}},"seen":[]}}`),
    damaged_by(`{"score":{"you":1,"her":0}}`),
    damaged_by(`{"day":2,"memory":{"records":[["flat",{"kept":0,"bluffs":[0,0,1]}]]}}`),
    damaged_by(`{"treaties":[["bowl",{"terms":"you_first","entitled":"her"}]]}`),
    damaged_by(`{"bargain":{"yours":"bowl","hers":"bowl"}}`),
    damaged_by(
      `{"bargain":{"yours":"bowl","hers":"hallway"},`
        + `"treaties":[["bowl",{"terms":"you_first","entitled":"you"}]]}`
    ),
  )

  with_program(() => {
    write_file("cats", contents)
    expect run_command("cats", input: "push\n") == refusal()
    expect read_file("cats") == contents
  })
}

test "a file with half a bargain is refused, and stays byte for byte as it was" with scenarios {
  with_program(() => {
    write_file("cats", half_a_bargain)
    expect run_command("cats", input: "status\n") == refusal()
    expect read_file("cats") == half_a_bargain.utf8_lossy()
  })
}

test "a saved game is read if it's whole, and refused if it lacks any piece that's always saved" {
  saved =
    each(json.encode(Game(1)), json.encode(full_game()), tail_false_without_a_push.utf8_lossy())
  expect Game.from_saved(saved) == json.decode_saved<Game>(saved)
  parsed = json.parse(saved)

  // The version isn't a piece of the game. Talks that have none are read as an earlier version's.
  damage = each(damages(parsed.root(), "").filter(damage => damage.path != "/talks/stet_version"))
  if optional_pieces.has(damage.path) {
    expect Game.from_saved(damage.saved) is not none
  } else {
    expect Game.from_saved(damage.saved) is none
  }
}
