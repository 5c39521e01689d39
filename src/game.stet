// The state of a game, and the two moves that change it: showing a pose, and acting.
import ./memory { Memory }
import ./outcome { Outcome, Relations, outcome_of }
import ./pose { Conduct, Gesture, Pose }
import ./rival
import ./scene { Day, Scene, Seed }
import ./sight { Sight }

// Today's exchange of signals. She answers the latest pose, but holds the player to them all.
pub data Talks { latest: Sight = Sight(Pose {}, :nothing), seen: Set<Gesture> = Set() }

// How many times each cat has gone first.
pub data Score { you: Size = 0, her: Size = 0 }

pub type Game {
  pub readonly seed: Seed,
  pub readonly day: Day = 1,
  pub readonly today: Scene = scene.first,
  pub readonly talks: Talks = Talks {},
  pub readonly memory: Memory = Memory(),
  pub readonly relations: Relations = Relations {},
  pub readonly score: Score = Score {},
}

pub fn Game.new(seed: Seed) -> Game { Game { seed } }

// What she will do if the player acts now.
pub fn Game.her_plan(self) -> Conduct {
  rival.plan(@today.mood, @today.errand, @memory, @talks.latest)
}

// Shows her a pose, and returns what the player can see of her reply.
pub fn Game.show(edit self, pose: Pose) -> Sight { @answer(Sight(pose, @today.cover)) }

fn Game.answer(edit self, yours: Sight) -> Sight {
  @talks.latest = yours
  @talks.seen.extend(yours.pose.gestures())
  Sight(rival.posture(@her_plan(), @today.mood), @today.cover)
}

// Both cats act at once. She judges the day's signals by what the player did, and a new day begins.
pub fn Game.act(edit self, conduct: Conduct) -> Outcome {
  outcome = outcome_of(conduct, @her_plan())
  @memory.judge(@talks.seen, conduct)
  @end_day(outcome)
  outcome
}

fn Game.end_day(edit self, outcome: Outcome) {
  @relations = @relations.shifted(outcome.goodwill, outcome.respect)
  if outcome.first == :you { @score.you += 1 }
  if outcome.first == :her { @score.her += 1 }
  @day += 1
  @today = scene.draw(@seed, @day, outcome.leaves_grudge)
  @talks = Talks {}
}
