// A treaty exists only after both cats have signaled assent to the same terms. `Position.objection`
// claims that her reasons to decline are true.
import ../game { Game }
import ../hallway { Matter }
import ../pose { Part, Pose }
import ../treaty { Bargain, Deal, Exchange, Terms }

pub fn both_have_to_assent(edit game: Game, pose: Pose) -> Exchange {
  spec before = old game
  spec hidden = before.today.cover.hides
  spec asked = visible_assent(pose, hidden, before.matter(), before.talks.draft)

  // Rule: A deal is signed exactly when the player assents to one that she accepts.
  spec is_agreed = asked is some(deal) and before.position().objection(deal) is none
  claim result.agreement() == if is_agreed { asked } else { none }

  // Harm: Whatever her reasons, no treaty comes about unless each cat has seen the other blink, and
  // hers wasn't at a counteroffer.
  claim if not has_same_treaties(game, before) {
    hidden != :eyes
      and pose.eyes == :blink
      and result.hers.pose.eyes == :blink
      and result.hers.pose.tail != :up
  }

  // Harm: She never signs unless she trusts the blink more than the 4 in 6 that it starts at.
  spec trust = before.memory.trust(:blink)
  claim if result.agreement() is not none { 6 * trust.chances > 4 * trust.out_of }

  // Harm: No bargain begins unless both cats assent to just that one.
  claim if game.bargain is some(begun) and before.bargain != begun {
    asked == :bargain(begun) and result.her_assent() == :bargain(begun)
  }

  // Harm: A blink at a bargain signs that bargain or nothing.
  claim if asked is some(:bargain(meant)) {
    game.bargain == meant or has_same_treaties(game, before)
  }

  // Harm: While a bargain is on the table, no showing signs a single treaty.
  claim if before.talks.draft is some(:bargain(_)) {
    if result.agreement() is some(deal) {
      deal is :bargain(begun) and game.bargain == begun
    } else {
      has_same_treaties(game, before)
    }
  }

  game.show(pose)
}

pub fn signed_terms_take_force(edit game: Game, pose: Pose) -> Exchange {
  spec before = old game
  spec signed = result.agreement()

  // Rule: A treaty has the terms that were signed, and under a treaty of turns, hers comes first.
  // If it takes a matter from a bargain, the rest of that bargain ends. No other treaty is touched.
  claim every matter: Matter {
    if terms_under(signed, before.matter(), matter) is some(terms) {
      game.terms_on(matter) == terms
        and game.treaties.get(matter)?.entitled == (if terms == :you_first { :you } else { :her })
    } else if ends_bargain(before, signed)
        and (before.bargain?.yours == matter or before.bargain?.hers == matter) {
      not game.treaties.has(matter)
    } else {
      game.treaties.get(matter) == before.treaties.get(matter)
    }
  }

  game.show(pose)
}

spec fn has_same_treaties(game: Game, before: Game) -> Bool {
  game.treaties == before.treaties and game.bargain == before.bargain
}

// What the player's pose visibly assents to, written out apart from the code that reads it.
pub spec fn visible_assent(pose: Pose, hidden: Part?, today: Matter, draft: Deal?) -> Deal? {
  if hidden == :eyes or pose.eyes != :blink { return none }
  if hidden == :tail or pose.tail != :up { return draft }
  asks_for_turns = hidden == :ears or (pose.ears != :flat and pose.ears != :aside)
  if not asks_for_turns and pose.paw is some(other) and other != today {
    if pose.ears == :flat { return :bargain(Bargain { yours: today, hers: other }) }
    return :bargain(Bargain { yours: other, hers: today })
  }

  if draft is some(:bargain(_)) { return none }
  if asks_for_turns { return :single(:turns) }
  :single(if pose.ears == :flat { :you_first } else { :she_first })
}

// The terms that a deal gives a matter, or none if it leaves that matter out.
pub spec fn terms_under(deal: Deal?, today: Matter, matter: Matter) -> Terms? {
  match deal {
    some(:single(terms)) if matter == today => terms
    some(:bargain(bargain)) if matter == bargain.yours => :you_first
    some(:bargain(bargain)) if matter == bargain.hers => :she_first
    else => none
  }
}

// Whether signing this deal would take a matter from the bargain that stands.
pub spec fn ends_bargain(game: Game, deal: Deal?) -> Bool {
  game.bargain is some(bargain)
    and (terms_under(deal, game.matter(), bargain.yours) is not none
      or terms_under(deal, game.matter(), bargain.hers) is not none)
}
