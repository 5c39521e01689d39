// Proofs that no game is a dead end, whatever moods and cover the seed brings. Each is a player who
// can start from any game at all. Only tests call them. The claims of the three public functions
// rule out the harm, and all the others are steps toward them.
import ../diplomacy { respect_price }
import ../game { Game }
import ../hallway { Matter }
import ../pose { Gesture, Pose }
import ./days { keeps_agenda }

// This plays a doormat, who only blinks, yields and offers her precedence.
pub fn make_peace(edit game: Game) {
  claim game.is_at_peace() and blinks_owed(game) == 0 and game.bargain == (old game).bargain
  claim game.day - (old game).day <= 54 + 8 * (old game).memory.record(:blink).bluff_count()

  give_way(edit game, 1)  // This clears the table, so that a blink won't sign anything.
  win_trust(edit game)
  add_treaty(edit game)
  add_treaty(edit game)
  add_treaty(edit game)
}

// How many more honest blinks she has to see before she will sign. It takes four to make up for a
// false one.
fn blinks_owed(game: Game) -> Int {
  record = game.memory.record(:blink)
  max(4 * record.bluff_count() + 1 - record.kept, 0)
}

fn win_trust(edit game: Game) {
  proved require game.talks.draft is none
  claim blinks_owed(game) == 0 and game.bargain == (old game).bargain
  claim game.day - (old game).day == 2 * blinks_owed(old game)
  claim Game.act never returned :breach

  // The glare hides a blink, but not on two days in a row.
  owed = blinks_owed(game)
  for paid in 0..owed {
    invariant game.talks.draft is none and game.day == (old game).day + 2 * paid
    invariant blinks_owed(game) <= owed - paid and game.bargain == (old game).bargain

    blink_and_yield(edit game)
    blink_and_yield(edit game)
  }
}

fn blink_and_yield(edit game: Game) {
  spec before = old game
  proved require game.talks.draft is none
  claim game.talks.draft is none and game.day == before.day + 1 and game.bargain == before.bargain
  claim before.today.cover == :nothing or game.today.cover == :nothing
  claim blinks_owed(game)
    <= max(blinks_owed(before) - if before.today.cover == :nothing { 1 } else { 0 }, 0)

  _ = game.show(Pose { eyes: :blink })
  _ = game.act(:yield)
}

spec fn treaty_count(game: Game) -> Int {
  (if game.treaties.has(:hallway) { 1 } else { 0 })
    + (if game.treaties.has(:radiator) { 1 } else { 0 })
    + (if game.treaties.has(:bowl) { 1 } else { 0 })
}

fn add_treaty(edit game: Game) {
  spec before = old game
  proved require blinks_owed(game) == 0
  claim blinks_owed(game) == 0 and game.day <= before.day + 17 and game.bargain == before.bargain
  claim treaty_count(game) == min(treaty_count(before) + 1, 3)

  if game.is_at_peace() { return }
  open: Matter = if not game.treaties.has(:hallway) {
    :hallway
  } else if not game.treaties.has(:radiator) {
    :radiator
  } else {
    :bowl
  }

  // Ten days fill her goodwill. Then comes an odd day with the open matter, and the even day after
  // it has an open matter too. One of those two is free of cover.
  give_way(edit game, 10 + (odd_day_of(open) - game.day - 10).floor_mod(6))
  if game.today.cover != :nothing { give_way(edit game, 1) }
  prove not game.treaties.has(game.matter())
  prove if game.position() returns position { position.objection(:single(:she_first)) is none }
  _ = game.show(Pose { ears: :aside, tail: :up, eyes: :blink })
}

// The odd day on which a matter is due, in every six.
table odd_day_of(matter: Matter) -> Int {
  :hallway  => 1
  :bowl     => 3
  :radiator => 5
}

fn give_way(edit game: Game, days: Int) {
  spec before = old game
  proved require days >= 1
  claim game.day == before.day + days and keeps_agenda(game) and game.bargain == before.bargain
  claim game.talks.draft is none and game.talks.seen.is_empty()
  claim game.relations.goodwill >= min(before.relations.goodwill + days, 10)
  claim blinks_owed(game) <= blinks_owed(before)
  claim every matter: Matter { game.terms_on(matter) == before.terms_on(matter) }
  claim if before.is_at_peace() { game.relations.respect >= before.relations.respect }
  claim Game.act never returned :breach
  claim if days == 1 {
    before.today.cover == :nothing or game.today.cover == :nothing
  }

  for done in 0..days {
    invariant game.day == before.day + done and game.bargain == before.bargain
    invariant if done > 0 {
      keeps_agenda(game) and game.talks.draft is none and game.talks.seen.is_empty()
    }

    invariant game.relations.goodwill >= min(before.relations.goodwill + done, 10)
    invariant blinks_owed(game) <= blinks_owed(before)
    invariant every matter: Matter { game.terms_on(matter) == before.terms_on(matter) }
    invariant if before.is_at_peace() { game.relations.respect >= before.relations.respect }
    invariant if done == 0 { game.today == before.today }
    invariant if done == 1 {
      before.today.cover == :nothing or game.today.cover == :nothing
    }

    _ = game.act(:yield)
  }
}

// This goes on from the doormat's peace to equal terms, and never breaks a treaty on the way.
pub fn win_turns(edit game: Game) {
  claim every matter: Matter { game.terms_on(matter) == :turns }
  claim Game.act never returned :breach

  make_peace(edit game)
  win_respect(edit game)

  // Turns on one half of a bargain leave the other with no treaty, so peace has to be made again.
  if game.bargain is some(bargain) {
    propose_turns(edit game, bargain.yours)
    make_peace(edit game)
    win_respect(edit game)
  }

  propose_turns(edit game, :hallway)
  propose_turns(edit game, :radiator)
  propose_turns(edit game, :bowl)
}

spec fn lacks_only_goodwill(game: Game) -> Bool {
  game.is_at_peace()
    and blinks_owed(game) == 0
    and game.relations.respect >= respect_price(:single(:turns))
}

fn win_respect(edit game: Game) {
  proved require game.is_at_peace() and blinks_owed(game) == 0
  claim lacks_only_goodwill(game) and game.bargain == (old game).bargain
  claim Game.act never returned :breach

  give_way(edit game, 1)  // This clears the table, so that a push won't make a blink false.
  for done in 0..respect_price(:single(:turns)) {
    invariant game.is_at_peace() and blinks_owed(game) == 0 and game.talks.seen.is_empty()
    invariant game.relations.respect >= done and game.bargain == (old game).bargain

    _ = game.act(if game.entitled() == :her { :yield } else { :push })
  }
}

fn propose_turns(edit game: Game, matter: Matter) {
  spec before = old game
  proved require lacks_only_goodwill(game)
  proved require game.bargain is none or game.bargain?.yours == matter
  claim game.bargain is none
  claim Game.act never returned :breach
  claim if before.bargain is none {
    lacks_only_goodwill(game) and every other: Matter {
      game.terms_on(other) == if other == matter { :turns } else { before.terms_on(other) }
    }
  }

  if game.terms_on(matter) == :turns { return }
  give_way(edit game, 10)

  // The seed decides how long this wait is, so it isn't proved to end. But she stays ready to sign.
  while game.matter() != matter or game.today.cover != :nothing {
    invariant lacks_only_goodwill(game) and game.relations.goodwill == 10
    invariant game.bargain == before.bargain and game.talks.draft is none
    invariant every other: Matter { game.terms_on(other) == before.terms_on(other) }

    give_way(edit game, 1)
  }

  prove if game.position() returns position { position.objection(:single(:turns)) is none }
  _ = game.show(Pose { tail: :up, eyes: :blink })
  prove game.terms_on(matter) == :turns
}

// This plays a cat who only promises to yield, and does, until its word is good.
pub fn mend_word(edit game: Game) {
  claim game.memory.has_good_word()
  claim terminates
  claim Game.act never returned :breach

  give_way(edit game, 1)  // This clears the table of what was promised before.
  totals = game.memory.totals()
  owed = max(4 * totals.bluff_count() + 1 - totals.kept, 0)
  for paid in 0..owed {
    invariant game.talks.seen.is_empty()

    // Each day adds a true signal, and no false one.
    invariant game.memory.true_count() >= totals.kept + paid
    invariant game.memory.false_count() == totals.bluff_count()

    promise_and_yield(edit game)
  }
}

// Cover hides only one part, so she sees the ears or the tail.
fn promise_and_yield(edit game: Game) {
  spec before = old game
  proved require game.talks.seen.is_empty()
  claim game.talks.seen.is_empty()
  claim game.memory.true_count() > before.memory.true_count()
  claim game.memory.false_count() == before.memory.false_count()
  claim Game.act never returned :breach

  promise_to_yield(edit game)
  yield_as_promised(edit game)
}

fn promise_to_yield(edit game: Game) {
  proved require game.talks.seen.is_empty()
  claim identical(game.memory, (old game).memory) and has_promised_to_yield(game)

  _ = game.show(Pose { ears: :aside, tail: :low })
}

spec fn has_promised_to_yield(game: Game) -> Bool {
  (game.talks.seen.has(:aside) or game.talks.seen.has(:low))
    and every gesture: Gesture { gesture is :aside | :low or not game.talks.seen.has(gesture) }
}

fn yield_as_promised(edit game: Game) {
  spec before = old game
  proved require has_promised_to_yield(game)
  claim game.talks.seen.is_empty()
  claim every gesture: Gesture {
    was = before.memory.record(gesture)
    now = game.memory.record(gesture)
    now.bluffs == was.bluffs
      and now.kept >= was.kept + if before.talks.seen.has(gesture) { 1 } else { 0 }
  }

  _ = game.act(:yield)
}
