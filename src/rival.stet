// How the other cat decides what to do, and how she shows it.
import ./hallway { Errand }
import ./memory { Memory }
import ./pose { Conduct, Gesture, Pose }
import ./sight { Sight }

// In each mood: what she gets from a contest of courtesy or of sitting, and what it costs her to
// shove a seated cat or to fight a charging one. These are on the same scale as an errand's stake.
pub table Mood | courtesy: Int | vigil: Int | shove: Int | fight: Int {
  drowsy       | 0             | 1          | 10         | 16
  gracious     | 6             | -2         | 9          | 14
  brisk        | 0             | -2         | 6          | 9
  prickly      | 0             | -2         | 3          | 6
}

const indignity_of_being_shoved = 4
const effort_of_pushing = 1

fn payoff(hers: Conduct, yours: Conduct, mood: Mood, errand: Errand) -> Int {
  match (hers, yours) {
    (:yield, :yield) => mood.courtesy
    (:yield, _) => 0
    (:hold, :yield) => errand.stake
    (:hold, :hold) => mood.vigil
    (:hold, :push) => -indignity_of_being_shoved
    (:push, :yield) => errand.stake - effort_of_pushing
    (:push, :hold) => errand.stake - mood.shove
    (:push, :push) => errand.stake - mood.fight
  }
}

// What a course is worth to her, over all that she thinks the player might do.
pub spec fn worth(hers: Conduct, mood: Mood, errand: Errand, memory: Memory, sight: Sight) -> Int {
  memory.odds(sight, :yield) * payoff(hers, :yield, mood, errand)
    + memory.odds(sight, :hold) * payoff(hers, :hold, mood, errand)
    + memory.odds(sight, :push) * payoff(hers, :push, mood, errand)
}

// Whether no course is worth more to her than this one, and no gentler one as much.
pub spec fn is_best(
  hers: Conduct,
  mood: Mood,
  errand: Errand,
  memory: Memory,
  sight: Sight,
) -> Bool {
  every other: Conduct {
    lead = worth(hers, mood, errand, memory, sight) - worth(other, mood, errand, memory, sight)
    if Int(other) < Int(hers) { lead > 0 } else { lead >= 0 }
  }
}

// Her best answer to what she expects of the player. In a tie she takes the gentler course.
pub fn plan(mood: Mood, errand: Errand, memory: Memory, sight: Sight) -> Conduct {
  claim is_best(result, mood, errand, memory, sight)

  var best = Conduct.yield
  for hers in Conduct.all {
    if prospect(hers, mood, errand, memory, sight) > prospect(best, mood, errand, memory, sight) {
      best = hers
    }
  }

  best
}

fn prospect(hers: Conduct, mood: Mood, errand: Errand, memory: Memory, sight: Sight) -> i128 {
  claim result == worth(hers, mood, errand, memory, sight)

  Conduct.all.sum(yours => memory.expectation(sight, yours) * payoff(hers, yours, mood, errand))
}

// Her ears are diplomats, but her tail can't lie.
pub fn posture(plan: Conduct, mood: Mood) -> Pose {
  Pose { ears: official_ears(mood, plan), tail: honest_tail(plan) }
}

table official_ears(mood: Mood, plan: Conduct) -> Gesture {
  :prickly  | _      => :flat
  :gracious | :hold  => :aside
  :gracious | :push  => :forward
  _         | :yield => :aside
  _         | :hold  => :forward
  _         | :push  => :flat
}

table honest_tail(plan: Conduct) -> Gesture {
  :yield => :low
  :hold  => :wrapped
  :push  => :lashing
}
