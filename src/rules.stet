// Proofs of the rules that compare two calls, or follow from a move's claims. Nothing calls these.
import ./game { Game }
import ./memory { Memory, is_false }
import ./pose { Conduct, Gesture, Part, Pose }
import ./sight { Sight }

// Two poses that differ only where she can't see get the same reply, and leave the same game.
pub fn hidden_part_is_ignored(game: Game, one: Pose, other: Pose) -> ProofOnly<Bool> {
  proved require every part: Part {
    game.today.cover.hides == part or one.at(part) == other.at(part)
  }

  proved require one.paw == other.paw
  claim result

  var first = copy game, second = copy game
  first_exchange = first.show(one)
  second_exchange = second.show(other)
  proof_only(first_exchange == second_exchange and identical(first, second))
}

// Unless it makes a bargain of a proposal, the paw changes nothing for her. She gives the same
// reply, and it leaves the same game.
pub fn idle_paw_is_ignored(game: Game, pose: Pose) -> ProofOnly<Bool> {
  proved require game.today.cover.hides is some(:ears | :tail)
    or pose.tail != :up
    or pose.ears is not some(:flat | :aside)
    or pose.paw == game.matter()
  claim result

  var first = copy game, second = copy game
  with_paw = first.show(pose)
  without = second.show(Pose { ..pose, paw: none })
  prove with_paw.agreement() == without.agreement()
  prove with_paw.hers == without.hers
  proof_only(with_paw.hers == without.hers and identical(first, second))
}

// However bad the player's word was, making peace leaves it good enough for a bargain. No page is
// left that's worse than a fresh one, and the blink that she signed on is better.
pub fn peace_mends_word(edit game: Game, pose: Pose) {
  claim if game.is_at_peace() and not (old game).is_at_peace() { game.memory.has_good_word() }

  was_at_peace = game.is_at_peace()
  _ = game.show(pose)
  if game.is_at_peace() and not was_at_peace {
    proof good_pages_make_good_word(game.memory)
  }
}

proof fn good_pages_make_good_word(memory: Memory) {
  require every gesture: Gesture {
    memory.record(gesture).kept >= 4 * memory.record(gesture).bluff_count()
  }

  require memory.record(:blink).kept > 4 * memory.record(:blink).bluff_count()
  claim memory.has_good_word()
}

// The figure in her ledger is just how much she expects the conduct that a lone gesture promises.
pub proof fn ledger_is_what_she_expects(
  memory: Memory,
  sight: Sight,
  gesture: Gesture,
  promised: Conduct,
) {
  require gesture.promise == :conduct(promised)
  require every part: Part {
    sight.pose.at(part) == if part == gesture.part { gesture } else { none }
  }

  claim memory.expectation(sight, promised) == memory.trust(gesture).chances
  claim memory.expectation(sight, :yield)
      + memory.expectation(sight, :hold)
      + memory.expectation(sight, :push)
    == memory.trust(gesture).out_of
}

// A lie never pays. Whatever else is in the pose, a bluff makes her expect more of some conduct
// that breaks the gesture's promise, and no more of any that keeps it.
pub fn bluff_makes_her_doubt(
  memory: Memory,
  sight: Sight,
  gesture: Gesture,
  conduct: Conduct,
  is_breach: Bool,
  expected: Conduct,
) -> ProofOnly<Bool> {
  proved require sight.pose.at(gesture.part) == gesture and is_false(gesture, conduct, is_breach)
  claim result

  var later = copy memory
  later.judge(Set.of([gesture]), conduct, is_breach)
  was = memory.expectation(sight, expected)
  now = later.expectation(sight, expected)
  spec feared: Conduct = if gesture is :up | :blink { :push } else { conduct }
  spec pose = sight.pose
  prove every part: Part {
    if part == gesture.part and expected == feared {
      later.weight(pose.at(part), expected) > memory.weight(pose.at(part), expected)
    } else {
      later.weight(pose.at(part), expected) == memory.weight(pose.at(part), expected)
    }
  }

  proof product_grows(
    memory.weight(pose.ears, expected),
    memory.weight(pose.tail, expected),
    memory.weight(pose.eyes, expected),
    later.weight(pose.ears, expected),
    later.weight(pose.tail, expected),
    later.weight(pose.eyes, expected),
  )
  proof_only(
    is_false(gesture, feared, false) and if expected == feared { now > was } else { now == was }
  )
}

proof fn product_grows(a: Int, b: Int, c: Int, new_a: Int, new_b: Int, new_c: Int) {
  require 1 <= a <= new_a and 1 <= b <= new_b and 1 <= c <= new_c

  claim if a < new_a or b < new_b or c < new_c { a * b * c < new_a * new_b * new_c }
}
