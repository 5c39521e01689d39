// She responds only to the parts of the player that she can see. `Sight.new` claims what cover
// hides.
import ../game { Game }
import ../pose { Gesture, Part, Pose }
import ../sight { Sight }

pub fn showing_is_noted(edit game: Game, pose: Pose) {
  spec before = old game

  // Rule: She takes note of exactly the gestures that she can see.
  claim if game.day == before.day {
    every gesture: Gesture {
      game.talks.seen.has(gesture)
        == (before.talks.seen.has(gesture)
          or (pose.at(gesture.part) == gesture and before.today.cover.hides != gesture.part))
    }
  }

  // Rule: She answers the latest pose. The paw has had its say once she has replied, so it isn't
  // kept.
  claim if game.day == before.day {
    game.talks.latest == Sight(Pose { ..pose, paw: none }, before.today.cover)
  }

  _ = game.show(pose)
}

// Harm: Two poses that differ only where she can't see get the same reply, and leave the same game.
pub fn hidden_part_is_ignored(game: Game, one: Pose, other: Pose) -> ProofOnly<Bool> {
  proved require every part: Part {
    game.today.cover.hides == part or one.at(part) == other.at(part)
  }

  proved require one.paw == other.paw
  claim result

  var first = copy game, second = copy game
  first_exchange = first.show(one)
  second_exchange = second.show(other)
  proof_only(first_exchange == second_exchange and identical(first, second))
}

// Harm: Unless it makes a bargain of a proposal, the paw changes nothing for her. She gives the
// same reply, and it leaves the same game.
pub fn idle_paw_is_ignored(game: Game, pose: Pose) -> ProofOnly<Bool> {
  proved require game.today.cover.hides is some(:ears | :tail)
    or pose.tail != :up
    or pose.ears is not some(:flat | :aside)
    or pose.paw == game.matter()
  claim result

  var first = copy game, second = copy game
  with_paw = first.show(pose)
  without = second.show(Pose { ..pose, paw: none })
  prove with_paw.agreement() == without.agreement()
  prove with_paw.hers == without.hers
  proof_only(with_paw.hers == without.hers and identical(first, second))
}
