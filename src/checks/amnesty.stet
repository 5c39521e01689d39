// The signing that brings peace also brings an amnesty. `Record.is_pardon_of` says what that does
// to a page of her ledger. That no showing costs any trust is in trust.stet.
import ../game { Game }
import ../memory { Memory }
import ../pose { Gesture, Pose }
import ../treaty { Exchange }

pub fn peace_brings_an_amnesty(edit game: Game, pose: Pose) -> Exchange {
  spec before = old game

  // Rule: A showing judges no gesture. It changes her ledger only by the amnesty of a signing that
  // brings peace.
  claim if result.agreement() is not none and game.is_at_peace() and not before.is_at_peace() {
    every gesture: Gesture {
      game.memory.record(gesture).is_pardon_of(before.memory.record(gesture))
    }
  } else {
    identical(game.memory, before.memory)
  }

  game.show(pose)
}

// Harm: However bad the player's word was, peace never leaves it too bad for a bargain.
pub fn peace_mends_word(edit game: Game, pose: Pose) {
  claim if game.is_at_peace() and not (old game).is_at_peace() { game.memory.has_good_word() }

  was_at_peace = game.is_at_peace()
  _ = game.show(pose)
  if game.is_at_peace() and not was_at_peace {
    proof good_pages_make_good_word(game.memory)
  }
}

// Step: No page is left that's worse than a fresh one, and the blink that she signed on is better.
proof fn good_pages_make_good_word(memory: Memory) {
  require every gesture: Gesture {
    memory.record(gesture).kept >= 4 * memory.record(gesture).bluff_count()
  }

  require memory.record(:blink).kept > 4 * memory.record(:blink).bluff_count()
  claim memory.has_good_word()
}
