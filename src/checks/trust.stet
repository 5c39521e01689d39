// She trusts a signal less each time it proves false, and never less for any other reason. The
// arithmetic of one page of her ledger is claimed in memory.stet, where `is_false` is defined.
import ../game { Game }
import ../memory { Memory, is_false }
import ../pose { Conduct, Gesture, Part, Pose }
import ../sight { Sight }
import ./treaties { breaks_treaty }

pub fn acting_is_judged(edit game: Game, conduct: Conduct) {
  spec before = old game
  spec is_breach = breaks_treaty(before, conduct)

  // Rule: She judges what she saw today, once each, and on her turn the blink that sealed the
  // treaty.
  claim every gesture: Gesture {
    was = before.memory.record(gesture)
    if before.talks.seen.has(gesture) or (gesture == :blink and before.entitled() == :her) {
      game.memory.record(gesture).follows(was, conduct, is_false(gesture, conduct, is_breach))
    } else {
      game.memory.record(gesture) == was
    }
  }

  // Harm: No false signal goes unpunished, and no other costs any trust.
  claim every gesture: Gesture {
    game.memory.trust(gesture).is_below(before.memory.trust(gesture))
      == ((before.talks.seen.has(gesture) and is_false(gesture, conduct, is_breach))
        or (gesture == :blink and is_breach))
  }

  _ = game.act(conduct)
}

pub fn showing_costs_no_trust(edit game: Game, pose: Pose) {
  // Harm: No showing costs the player any trust, even one that brings an amnesty.
  claim every gesture: Gesture {
    not game.memory.trust(gesture).is_below((old game).memory.trust(gesture))
  }

  _ = game.show(pose)
}

// Rule: The figure in her ledger is just how much she expects the conduct that a lone gesture
// promises.
pub proof fn ledger_is_what_she_expects(
  memory: Memory,
  sight: Sight,
  gesture: Gesture,
  promised: Conduct,
) {
  require gesture.promise == :conduct(promised)
  require every part: Part {
    sight.pose.at(part) == if part == gesture.part { gesture } else { none }
  }

  claim memory.expectation(sight, promised) == memory.trust(gesture).chances
  claim memory.expectation(sight, :yield)
      + memory.expectation(sight, :hold)
      + memory.expectation(sight, :push)
    == memory.trust(gesture).out_of
}

// Harm: A lie never pays. Whatever else is in the pose, a bluff makes her expect more of some
// conduct that breaks the gesture's promise, and no more of any that keeps it.
pub fn bluff_makes_her_doubt(
  memory: Memory,
  sight: Sight,
  gesture: Gesture,
  conduct: Conduct,
  is_breach: Bool,
  expected: Conduct,
) -> ProofOnly<Bool> {
  proved require sight.pose.at(gesture.part) == gesture and is_false(gesture, conduct, is_breach)
  claim result

  var later = copy memory
  later.judge(Set.of([gesture]), conduct, is_breach)
  was = memory.expectation(sight, expected)
  now = later.expectation(sight, expected)
  spec feared: Conduct = if gesture is :up | :blink { :push } else { conduct }
  spec pose = sight.pose
  prove every part: Part {
    if part == gesture.part and expected == feared {
      later.weight(pose.at(part), expected) > memory.weight(pose.at(part), expected)
    } else {
      later.weight(pose.at(part), expected) == memory.weight(pose.at(part), expected)
    }
  }

  proof product_grows(
    memory.weight(pose.ears, expected),
    memory.weight(pose.tail, expected),
    memory.weight(pose.eyes, expected),
    later.weight(pose.ears, expected),
    later.weight(pose.tail, expected),
    later.weight(pose.eyes, expected),
  )
  proof_only(
    is_false(gesture, feared, false) and if expected == feared { now > was } else { now == was }
  )
}

// Step: Her odds are a product of three weights.
proof fn product_grows(a: Int, b: Int, c: Int, new_a: Int, new_b: Int, new_c: Int) {
  require 1 <= a <= new_a and 1 <= b <= new_b and 1 <= c <= new_c

  claim if a < new_a or b < new_b or c < new_c { a * b * c < new_a * new_b * new_c }
}
