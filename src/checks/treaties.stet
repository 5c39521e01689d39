// She never breaks a treaty. It stands until the player breaks it, or a signing replaces it.
import ../game { Game }
import ../hallway { Matter }
import ../outcome { Outcome }
import ../pose { Conduct }

pub fn only_a_breach_voids_a_treaty(edit game: Game, conduct: Conduct) -> Outcome {
  spec before = old game
  spec is_breach = breaks_treaty(before, conduct)

  // Rule: On her turn, she goes first if the player yields, and anything else is a breach.
  claim (result == :breach) == is_breach
  claim if before.entitled() == :her and not is_breach { result.first == :her }

  // Rule: Acting makes no treaty, and ends one only by a breach. If that's a bargain, all of it
  // ends.
  claim every matter: Matter {
    is_void = (is_breach and matter == before.matter())
      or (breaks_bargain(before, conduct) and before.bargain?.yours == matter)
    game.terms_on(matter) == if is_void { none } else { before.terms_on(matter) }
  }

  // Rule: A treaty of turns passes to the other cat each time that its matter comes up, and only
  // then.
  claim every matter: Matter {
    if game.treaties.get(matter) is some(now) and before.treaties.get(matter) is some(was) {
      (now.entitled != was.entitled) == (was.terms == :turns and matter == before.matter())
    }
  }

  // Harm: On the player's turn, she never goes first, or stands in the way.
  claim if before.entitled() == :you {
    result.first == if conduct == :yield { none } else { :you }
  }

  game.act(conduct)
}

// Whether this would take her turn.
pub spec fn breaks_treaty(game: Game, conduct: Conduct) -> Bool {
  game.entitled() == :her and conduct != :yield
}

pub spec fn breaks_bargain(game: Game, conduct: Conduct) -> Bool {
  breaks_treaty(game, conduct) and game.bargain?.hers == game.matter()
}
