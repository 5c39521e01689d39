import ../helpers { Move, Setup, all_bargains, make_moves }
import ../outcome { Level }
import ../scene { Seed }
import ../treaty { Bargain, Terms }

// A day of a patient player, who keeps every promise and asks only to take turns.
fn Game.be_diplomatic(edit self) {
  can_ask = @entitled() is none
    and @today.cover is :nothing
    and @position().objection(:single(:turns)) is none
  if can_ask { return make_moves(edit self, [:show([:up, :blink])]) }
  make_moves(edit self, [:show([:blink])])
  wants_respect = @entitled() is none and @relations.respect < 7 and @her_plan() is not :push
  make_moves(edit self, [:act(if wants_respect { :hold } else { :yield })])
}

fn Game.makes_peace_within(edit self, days: Int) -> Bool {
  for _ in 0..days {
    if @is_at_peace() { return true }
    @be_diplomatic()
  }

  @is_at_peace()
}

// Peace can always be made.

test "a patient player can make peace after any history" (seed: Seed, moves: List<Move>) {
  var game = Game(seed)
  make_moves(edit game, moves)

  // It takes four honest blinks to make up for a false one.
  expect game.makes_peace_within(300 + 4 * game.memory.record(:blink).bluff_count())
}

test "a patient player can make peace after a hundred days of lies" {
  var game = Game(u32(each(0..20)))
  for _ in 0..100 {
    make_moves(edit game, [:show([:aside, :up, :blink]), :act(:push)])
  }

  expect game.makes_peace_within(700)
  expect Matter.all.all(matter => game.terms_on(matter) == :turns)
}

// The proof only covers runs that don't panic.
test "the proof's doormat gets to the end, after any history" (seed: Seed, moves: List<Move>) {
  var game = Game(seed)
  make_moves(edit game, moves)
  make_peace(edit game)
  expect game.is_at_peace()
}

// So can equal terms.

// The proof doesn't say that a matter ever comes up without cover.
test "turns on all three matters can be won from any terms, without a breach" (
  seed: Seed,
  goodwill: Level,
  respect: Level,
  signed: Map<Matter, Terms>,
  your_turns: List<Matter>,
  moves: List<Move>,
) {
  treaties = signed.map((matter, terms) => (matter, terms))
  var game = Setup { seed, goodwill, respect, ledger: [], treaties, your_turns }.game()
  make_moves(edit game, moves)
  before = copy game
  win_turns(edit game)
  expect Matter.all.all(matter => game.terms_on(matter) == :turns)

  // Any breach would be on record as a false blink.
  expect game.memory.record(:blink).bluffs == before.memory.record(:blink).bluffs
}

test "turns on all three matters can be won from any bargain, without a breach" (
  seed: Seed,
  goodwill: Level,
  respect: Level,
) {
  var game = Setup { seed, goodwill, respect, ledger: [], bargain: each(all_bargains()) }.game()
  win_turns(edit game)
  expect Matter.all.all(matter => game.terms_on(matter) == :turns)
  expect game.memory.record(:blink).bluff_count() == 0
}

// A bad word can be mended, and then a bargain signed.

test "true signals mend the player's word, after any history" (seed: Seed, moves: List<Move>) {
  var game = Game(seed)
  make_moves(edit game, moves)
  mend_word(edit game)
  expect game.memory.word().chances * 3 > game.memory.word().out_of * 2
}

test "a daily bluffer can have a bargain as soon as there's peace, with no word to mend" {
  var game = Game(u32(each(0..10)))
  for _ in 0..100 {
    make_moves(edit game, [:show([:flat, :lashing]), :act(:yield)])
  }

  expect game.memory.word().percent() == 1  // 4 in about 350, since cover hid some bluffs.
  win_turns(edit game)
  while game.matter() != :hallway or game.today.cover != :nothing { _ = game.act(:yield) }
  make_moves(edit game, [:offer(is_yours: true, paw: :bowl, blinks: true)])
  expect game.bargain == Bargain { yours: :hallway, hers: :bowl }
}

test "a peacetime bluffer can have every treaty but a bargain, until that word is mended" {
  var game = Game(u32(each(0..10)))
  make_peace(edit game)
  for _ in 0..100 {
    make_moves(edit game, [:show([:flat, :lashing]), :act(:yield)])
  }

  win_turns(edit game)
  while game.today.cover != :nothing { _ = game.act(:yield) }
  expect game.position().objection(:bargain(each(all_bargains()))) == :doubts_word

  mend_word(edit game)
  while game.matter() != :hallway or game.today.cover != :nothing { _ = game.act(:yield) }
  make_moves(edit game, [:offer(is_yours: true, paw: :bowl, blinks: true)])
  expect game.bargain == Bargain { yours: :hallway, hers: :bowl }
}
