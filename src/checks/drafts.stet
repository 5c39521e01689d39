// A draft is the deal that she assented to in her last reply, which the player's blink would sign.
import ../game { Game }
import ../pose { Pose }
import ../treaty { Exchange }
import ./signing { visible_assent }

pub fn she_drafts_what_she_will_sign(edit game: Game, pose: Pose) -> Exchange {
  spec before = old game
  spec hidden = before.today.cover.hides
  spec is_opened =
    (hidden != :eyes and pose.eyes == :blink) or (hidden != :tail and pose.tail == :up)

  // Rule: A draft is only left on the table by her blink, and it has the terms that she signaled.
  claim if game.talks.draft is not none {
    result.hers.pose.eyes == :blink and game.talks.draft == result.her_assent()
  }

  // Rule: She only blinks at terms that she will sign, and only in answer to a blink or a proposal.
  // So an old draft lapses.
  claim if game.talks.draft is some(deal) { is_opened and game.position().objection(deal) is none }

  // Rule: In plain view, she meets a blink or a proposal with a draft whenever she would sign her
  // own.
  claim if result.agreement() is none
      and is_opened
      and hidden is none
      and game.terms_on(game.matter()) is none {
    if game.position().objection(:single(:turns)) is none
        or game.position().objection(:single(:she_first)) is none {
      game.talks.draft is not none
    }
  }

  // Harm: She never reopens a treaty, or offers the player precedence or a bargain.
  claim if result.hers.pose.tail == :up {
    before.terms_on(before.matter()) is none
      and result.her_assent() is some(:single(:turns | :she_first))
  }

  // Harm: No bargain is put on the table but the one that the player proposed.
  claim if game.talks.draft is some(:bargain(_)) {
    game.talks.draft == visible_assent(Pose { ..pose, eyes: :blink }, hidden, before.matter(), none)
  }

  game.show(pose)
}
