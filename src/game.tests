import ./checks/peace { make_peace, mend_word, win_turns }
import ./helpers { Move, Setup, all_bargains, make_moves, pose_of }
import ./memory { Record }
import ./outcome { Level }
import ./rival { Mood }

test "she gives way to a threat, and trusts it more when it's carried out" {
  var game = Game(1)
  expect game.show(pose_of([:flat])).hers.pose == pose_of([:aside, :low])
  expect game.act(:push) == :you_swept_by
  expect game.memory.record(:flat) == Record { kept: 1 }
  expect game.relations == Relations { goodwill: 2, respect: 4 }
  expect (game.day, game.score) == (2, Score { you: 1 })
}

test "a signal that was withdrawn still counts, once, and only for that day" {
  var game = Game(1)
  for gesture in [Gesture.flat, :flat, :aside] { _ = game.show(pose_of([gesture])) }
  _ = game.act(:yield)
  _ = game.act(:hold)
  expect game.memory.record(:flat) == Record { bluffs: [1, 0, 0] }
  expect game.memory.record(:aside) == Record { kept: 1 }
}

test "a hidden gesture neither sways her nor counts as a bluff" {
  var game = Setup { mood: :brisk, cover: :basket, ledger: [] }.game()
  expect game.show(pose_of([:lashing])).hers.pose == pose_of([:flat])
  _ = game.act(:yield)
  expect game.memory == Memory()
}

test "she is prickly on the day after a scuffle" (seed: Seed) {
  var game = Setup { seed, errand: :tuna, mood: :brisk }.game()
  expect game.act(:push) == :scuffle
  expect game.today.mood == :prickly
}

test "her assent alone makes no treaty, until the player's follows it" {
  var game = Setup {}.game()
  expect game.show(pose_of([:flat, :up])).hers.pose == pose_of([:blink])
  expect game.treaties.is_empty()
  _ = game.show(pose_of([:blink]))
  expect game.terms_on(:radiator) == :you_first
  expect (game.day, game.relations.goodwill) == (3, 7)
}

test "the player's assent alone makes no treaty" {
  var game = Game(1)
  _ = game.show(pose_of([:up, :blink]))
  expect game.treaties.is_empty()
}

test "a blink from before her offer isn't assent to it" {
  var game = Setup {}.game()
  expect game.show(pose_of([:blink])).her_assent() == :single(:turns)
  expect game.treaties.is_empty()
}

test "a draft lapses unless the very next pose assents" {
  var game = Setup {}.game()
  for pose in [pose_of([:up]), Pose {}, pose_of([:blink])] { _ = game.show(pose) }
  expect game.treaties.is_empty()
}

test "a proposal or a blink that she can't see makes no treaty" {
  var game = Setup { cover: each(:basket, :glare) }.game()
  for _ in 0..3 { _ = game.show(pose_of([:up, :blink])) }
  expect game.treaties.is_empty()
}

test "keeping a treaty of turns passes the turn, and bears out the blink" {
  var game = Setup { treaties: [(:radiator, :turns)] }.game()
  expect game.act(:yield) == :you_kept_treaty
  expect game.treaties.get(:radiator)?.entitled == :you
  expect game.memory.record(:blink) == Record { kept: 2 }
}

test "she keeps a treaty, even when she's prickly" {
  var game = Setup { errand: :moth, mood: :prickly, treaties: [(:hallway, :you_first)] }.game()
  expect game.act(:hold) == :she_kept_treaty
}

test "taking her turn voids the treaty, and proves the blink false" {
  var game = Setup { treaties: [(:radiator, :she_first)] }.game()
  expect game.act(each(:hold, :push)) == :breach
  expect game.treaties.is_empty()
  expect game.memory.record(:blink).bluff_count() == 1
}

test "a broken treaty costs goodwill, and she is prickly on the next day" (seed: Seed) {
  var game = Setup { seed, treaties: [(:radiator, each(:she_first, :turns))] }.game()
  _ = game.act(each(:hold, :push))
  expect game.relations == Relations { goodwill: 5, respect: 10 }
  expect game.today.mood == :prickly
}

test "after a peaceful day she may be in any mood, but cover never stays" {
  var moods = Set<Mood>()
  for seed in 0..40 {
    var game = Setup { seed: Seed(seed), cover: :coat }.game()
    _ = game.act(:yield)
    expect game.today.cover == :nothing
    moods.add(game.today.mood)
  }

  expect moods.size == Mood.all.size
}

test "a treaty can be replaced by assent" {
  var game = Setup { treaties: [(:radiator, :she_first)] }.game()
  _ = game.show(pose_of([:up, :blink]))
  expect game.terms_on(:radiator) == :turns
}

// What NOTES.md says that each ending does to goodwill and to respect, given the respect before it.
table expected_shift(outcome: Outcome, respect: Int) -> (Int, Int) {
  :courtesies      | _     => (2, 0)
  :you_gave_way    | _     => (2, -1)
  :she_gave_way    | _     => (0, 2)
  :vigil           | _     => (0, 1)
  :she_shoved      | _     => (0, -1)
  :you_swept_by    | _     => (-1, 2)
  :you_shoved      | _     => (-2, 2)
  :scuffle         | _     => (-3, 1)
  :signing         | _     => (-3, 0)
  :you_kept_treaty | 0..=3 => (1, 1)
  :you_kept_treaty | _     => (1, 0)
  :she_kept_treaty | _     => (0, 0)
  :breach          | _     => (-5, 0)
}

test "each ending moves both gauges by its own amounts, from any levels" {
  outcome = each(Outcome.all)
  for goodwill in 0..=10 {
    for respect in 0..=10 {
      var game = Setup { goodwill, respect }.game()
      game.end_day(outcome)
      (more_goodwill, more_respect) = expected_shift(outcome, respect)
      expect game.relations.goodwill == (goodwill + more_goodwill).clamp(0, 10)
      expect game.relations.respect == (respect + more_respect).clamp(0, 10)
    }
  }
}

// A day of a patient player, who keeps every promise and asks only to take turns.
fn Game.be_diplomatic(edit self) {
  can_ask = @entitled() is none
    and @today.cover is :nothing
    and @position().objection(:single(:turns)) is none
  if can_ask { return make_moves(edit self, [:show([:up, :blink])]) }
  make_moves(edit self, [:show([:blink])])
  wants_respect = @entitled() is none and @relations.respect < 7 and @her_plan() is not :push
  make_moves(edit self, [:act(if wants_respect { :hold } else { :yield })])
}

fn Game.makes_peace_within(edit self, days: Int) -> Bool {
  for _ in 0..days {
    if @is_at_peace() { return true }
    @be_diplomatic()
  }

  @is_at_peace()
}

test "a patient player can make peace after any history" (seed: Seed, moves: List<Move>) {
  var game = Game(seed)
  make_moves(edit game, moves)

  // It takes four honest blinks to make up for a false one.
  expect game.makes_peace_within(300 + 4 * game.memory.record(:blink).bluff_count())
}

test "a patient player can make peace after a hundred days of lies" {
  var game = Game(u32(each(0..20)))
  for _ in 0..100 {
    make_moves(edit game, [:show([:aside, :up, :blink]), :act(:push)])
  }

  expect game.makes_peace_within(700)
  expect Matter.all.all(matter => game.terms_on(matter) == :turns)
}

// The proof only covers runs that don't panic.
test "the proof's doormat gets to the end, after any history" (seed: Seed, moves: List<Move>) {
  var game = Game(seed)
  make_moves(edit game, moves)
  make_peace(edit game)
  expect game.is_at_peace()
}

test "true signals mend the player's word, after any history" (seed: Seed, moves: List<Move>) {
  var game = Game(seed)
  make_moves(edit game, moves)
  mend_word(edit game)
  expect game.memory.word().chances * 3 > game.memory.word().out_of * 2
}

test "a daily bluffer can have a bargain as soon as there's peace, with no word to mend" {
  var game = Game(u32(each(0..10)))
  for _ in 0..100 {
    make_moves(edit game, [:show([:flat, :lashing]), :act(:yield)])
  }

  expect game.memory.word().percent() == 1  // 4 in about 350, since cover hid some bluffs.
  win_turns(edit game)
  while game.matter() != :hallway or game.today.cover != :nothing { _ = game.act(:yield) }
  make_moves(edit game, [:offer(is_yours: true, paw: :bowl, blinks: true)])
  expect game.bargain == Bargain { yours: :hallway, hers: :bowl }
}

test "a peacetime bluffer can have every treaty but a bargain, until that word is mended" {
  var game = Game(u32(each(0..10)))
  make_peace(edit game)
  for _ in 0..100 {
    make_moves(edit game, [:show([:flat, :lashing]), :act(:yield)])
  }

  win_turns(edit game)
  while game.today.cover != :nothing { _ = game.act(:yield) }
  expect game.position().objection(:bargain(each(all_bargains()))) == :doubts_word

  mend_word(edit game)
  while game.matter() != :hallway or game.today.cover != :nothing { _ = game.act(:yield) }
  make_moves(edit game, [:offer(is_yours: true, paw: :bowl, blinks: true)])
  expect game.bargain == Bargain { yours: :hallway, hers: :bowl }
}

// The proof doesn't say that a matter ever comes up without cover.
test "turns on all three matters can be won from any terms, without a breach" (
  seed: Seed,
  goodwill: Level,
  respect: Level,
  signed: Map<Matter, Terms>,
  your_turns: List<Matter>,
  moves: List<Move>,
) {
  treaties = signed.map((matter, terms) => (matter, terms))
  var game = Setup { seed, goodwill, respect, ledger: [], treaties, your_turns }.game()
  make_moves(edit game, moves)
  before = copy game
  win_turns(edit game)
  expect Matter.all.all(matter => game.terms_on(matter) == :turns)

  // Any breach would be on record as a false blink.
  expect game.memory.record(:blink).bluffs == before.memory.record(:blink).bluffs
}

test "turns on all three matters can be won from any bargain, without a breach" (
  seed: Seed,
  goodwill: Level,
  respect: Level,
) {
  var game = Setup { seed, goodwill, respect, ledger: [], bargain: each(all_bargains()) }.game()
  win_turns(edit game)
  expect Matter.all.all(matter => game.terms_on(matter) == :turns)
  expect game.memory.record(:blink).bluff_count() == 0
}

test "she doesn't push after she has blinked, unless her draft has been dropped" {
  var game = Setup { errand: :moth, mood: :prickly }.game()
  expect game.show(pose_of([:blink])).hers.pose.tail == :up
  var dropped = copy game
  expect game.act(:hold) == :vigil
  expect dropped.show(Pose {}).hers.pose.tail == :lashing
  expect dropped.act(:hold) == :she_shoved
}
