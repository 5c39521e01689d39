// What each move does to goodwill, to respect and to the tally of who went first.
import ../game { Game }
import ../outcome { Outcome, max_level }
import ../pose { Conduct, Pose }
import ../treaty { Exchange }
import ./treaties { breaks_treaty }

pub fn cost_of_showing(edit game: Game, pose: Pose) -> Exchange {
  spec before = old game

  // Rule: A signing costs 3 goodwill, and nobody goes first. Any other showing is free.
  claim game.score == before.score and game.relations.respect == before.relations.respect
  claim if result.agreement() is not none {
    game.relations.goodwill == max(before.relations.goodwill - 3, 0)
  } else {
    game.relations == before.relations
  }

  game.show(pose)
}

pub fn cost_of_acting(edit game: Game, conduct: Conduct) -> Outcome {
  spec before = old game
  spec is_breach = breaks_treaty(before, conduct)
  spec was = before.relations

  // Rule: The gauges move as they do for the day's ending, whose amounts costs.tests checks.
  claim game.relations == was.after(result)

  // Rule: As the help says, yielding wins goodwill, pushing costs it, and getting by her wins
  // respect. Holding costs no goodwill unless it's a breach.
  claim if conduct == :yield {
    game.relations.goodwill > was.goodwill or game.relations.goodwill == max_level
  }

  claim if conduct == :hold and not is_breach { game.relations.goodwill >= was.goodwill }
  claim if conduct == :push {
    game.relations.goodwill < was.goodwill or game.relations.goodwill == 0
  }

  claim if before.entitled() is none and result.first == :you {
    game.relations.respect > was.respect or game.relations.respect == max_level
  }

  // Rule: Keeping a treaty on her turn wins 1 respect, if it's below 4. On the player's turn, only
  // a push changes respect, and that wins some.
  claim if before.entitled() == :her and not is_breach {
    game.relations.respect == if was.respect < 4 { was.respect + 1 } else { was.respect }
  }

  claim if before.entitled() == :you {
    game.relations.respect
      == if conduct == :push { min(was.respect + 2, max_level) } else { was.respect }
  }

  // Rule: She is prickly on the day after a scuffle or a breach.
  claim if is_breach or (conduct == :push and before.her_plan() == :push) {
    game.today.mood == :prickly
  }

  // Rule: The tally counts whoever went first.
  claim game.score.you == before.score.you + if result.first == :you { 1 } else { 0 }
  claim game.score.her == before.score.her + if result.first == :her { 1 } else { 0 }

  // Harm: A breach is never free. It costs goodwill if there's any left, and wins no respect.
  claim if is_breach {
    (game.relations.goodwill < was.goodwill or game.relations.goodwill == 0)
      and game.relations.respect <= was.respect
  }

  game.act(conduct)
}
