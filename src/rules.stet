// Proofs of the rules that compare two games. Nothing calls these.
import ./game { Game }
import ./pose { Part, Pose }

// Two poses that differ only where she can't see get the same reply, and leave the same game.
pub fn hidden_part_is_ignored(game: Game, one: Pose, other: Pose) -> ProofOnly<Bool> {
  proved require every part: Part {
    game.today.cover.hides == part or one.at(part) == other.at(part)
  }

  claim result

  var first = copy game, second = copy game
  first_exchange = first.show(one)
  second_exchange = second.show(other)
  proof_only(first_exchange == second_exchange and identical(first, second))
}
