// She does what she planned, and her tail never lies about it. `Game.her_plan` and `rival.plan`
// claim how she picks that plan.
import ../game { Game }
import ../memory { is_false }
import ../outcome { Outcome, outcome_of }
import ../pose { Conduct, Pose }
import ../rival
import ../sight { Sight }
import ../treaty { Exchange }

pub fn posture_tells_her_plan(edit game: Game, pose: Pose) -> Exchange {
  spec before = old game
  spec hers = result.hers.pose

  // Rule: Unless she is blinking, she strikes the posture that suits her plan and her mood.
  claim if result.her_assent() is none {
    result.hers == Sight(rival.posture(game.her_plan(), before.today.mood), before.today.cover)
  }

  // Harm: Unless it's hidden or she is blinking, her tail always says something. It never lies.
  claim before.today.cover.hides == :tail or hers.eyes == :blink or hers.tail is not none
  claim if game.day == before.day and hers.tail is some(tail) {
    not is_false(tail, game.her_plan(), false)
  }

  game.show(pose)
}

pub fn she_follows_her_plan(edit game: Game, conduct: Conduct) -> Outcome {
  spec before = old game

  // Rule: Where no treaty decides it, she does what she planned.
  claim if before.entitled() is none { result == outcome_of(conduct, before.her_plan()) }

  // Harm: Treaty or no treaty, the day never ends otherwise than her plan, and so her tail, said.
  claim can_follow(result, before.her_plan())

  game.act(conduct)
}

// Whether a meeting can end this way if she does this. It's written out apart from `outcome_of`.
spec fn can_follow(outcome: Outcome, hers: Conduct) -> Bool {
  match outcome {
    :courtesies | :she_gave_way | :you_swept_by | :she_kept_treaty => hers == :yield
    :vigil | :you_shoved | :you_kept_treaty | :breach => hers == :hold
    :she_shoved | :scuffle => hers == :push
    :you_gave_way => hers != :yield
    :signing => false
  }
}
