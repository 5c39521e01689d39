// A bargain's halves begin together and end together. That both are in force while it stands is
// claimed of the Game type, and the assent that it takes is in signing.stet.
import ../game { Game }
import ../hallway { Matter }
import ../pose { Conduct, Pose }
import ../treaty { Exchange }
import ./signing { ends_bargain, terms_under }
import ./treaties { breaks_bargain }

pub fn signing_begins_or_ends_a_bargain(edit game: Game, pose: Pose) -> Exchange {
  spec before = old game
  spec signed = result.agreement()

  // Rule: A bargain stands from its signing until anything new is signed on either of its matters.
  claim match signed {
    some(:bargain(bargain)) => game.bargain == bargain
    else => game.bargain == if ends_bargain(before, signed) { none } else { before.bargain }
  }

  // Harm: No bargain begins unless it gives each cat something new, and the player's word was good.
  claim if game.bargain is some(begun) and before.bargain != begun {
    before.terms_on(begun.yours) != :you_first
      and before.terms_on(begun.hers) != :she_first
      and before.memory.has_good_word()
  }

  // Step: Whatever is signed is new for each matter that it covers. The next claim follows from it.
  claim every matter: Matter {
    if terms_under(signed, before.matter(), matter) is some(terms) {
      before.terms_on(matter) != terms
    }
  }

  // Harm: However a signing ends a bargain, neither cat is left with its half.
  claim if before.bargain is some(ended) and game.bargain != ended {
    game.terms_on(ended.yours) != :you_first and game.terms_on(ended.hers) != :she_first
  }

  game.show(pose)
}

pub fn breach_ends_a_bargain(edit game: Game, conduct: Conduct) {
  spec before = old game

  // Rule: Acting ends a bargain exactly when the player takes her half.
  claim game.bargain == if breaks_bargain(before, conduct) { none } else { before.bargain }

  _ = game.act(conduct)
}
