// What the other cat remembers of each gesture, and what she therefore expects.
import json { Json }
import ./pose { Conduct, Gesture }
import ./sight { Sight }

// She meets a new gesture as if it had come true four times, and been followed once by each of the
// two other conducts.
const benefit_of_the_doubt = 4
const initial_doubt = 2

// A bluff is twice as memorable as a promise that was kept.
const bluff_weight = 2

pub type Count = Size

// `bluffs` has a count for each conduct that the player followed in place of the promised one.
pub data Record { kept: Count = 0, bluffs: [Count; 3] = [0; 3] }

// An exact fraction. A rounded one would stop falling after enough bluffs.
pub data Trust { chances: Int, out_of: Int }

pub fn Trust.is_below(self, other: Trust) -> Bool {
  claim result == (@chances * other.out_of < other.chances * @out_of)

  i128(@chances) * other.out_of < i128(other.chances) * @out_of
}

pub fn Trust.percent(self) -> Int { 100 * @chances / @out_of }

pub fn Record.bluff_count(self) -> Int { @bluffs[0] + @bluffs[1] + @bluffs[2] }

pub fn Record.trust(self) -> Trust {
  chances = benefit_of_the_doubt + @kept
  Trust { chances, out_of: chances + initial_doubt + bluff_weight * @bluff_count() }
}

pub type Memory { records: Map<Gesture, Record> = Map() }

pub Memory is Json

pub fn Memory.new() -> Memory { Memory {} }

pub fn Memory.record(self, gesture: Gesture) -> Record { @records.get(gesture) else Record {} }

pub fn Memory.trust(self, gesture: Gesture) -> Trust { @record(gesture).trust() }

// When a signal proves false. This is written out apart from the gestures' table, to check it.
pub spec fn is_false(gesture: Gesture, conduct: Conduct, is_breach: Bool) -> Bool {
  match gesture {
    :aside | :low | :away => conduct != :yield
    :forward | :wrapped | :narrowed => conduct != :hold
    :flat | :lashing | :staring => conduct != :push
    :up | :blink => conduct == :push or is_breach
  }
}

// Compares each of a day's signals with what the player then did. To break a treaty is to break the
// peace, even without a push.
pub fn Memory.judge(edit self, signals: Set<Gesture>, conduct: Conduct, is_breach: Bool) {
  claim every gesture: Gesture {
    if not signals.has(gesture) {
      @record(gesture) == (old self).record(gesture)
    } else if is_false(gesture, conduct, is_breach) {
      @trust(gesture).is_below((old self).trust(gesture))
    } else {
      (old self).trust(gesture).is_below(@trust(gesture))
    }
  }

  for gesture in signals {
    is_kept = gesture.is_kept_by(conduct) and not (is_breach and gesture.promise is :peace)
    if is_kept { @note_kept(gesture) } else { @note_bluff(gesture, conduct) }
  }
}

pub fn Memory.note_kept(edit self, gesture: Gesture) {
  @records.get_or_insert(gesture, Record {}).kept += 1
}

pub fn Memory.note_bluff(edit self, gesture: Gesture, conduct: Conduct) {
  @records.get_or_insert(gesture, Record {}).bluffs[Int(conduct)] += 1
}

// How strongly she expects this conduct, in proportion to the other two. Gestures that agree
// multiply, and one that's always followed by the wrong conduct comes to predict that one.
pub fn Memory.expectation(self, sight: Sight, conduct: Conduct) -> i128 {
  var weight: i128 = 1
  for gesture in sight.pose.gestures() { weight *= @evidence(gesture, conduct) }
  weight
}

fn Memory.evidence(self, gesture: Gesture, conduct: Conduct) -> Int {
  record = @record(gesture)
  if gesture.is_kept_by(conduct) { return benefit_of_the_doubt + record.kept }

  // A broken peace warns her of a push, even if the player broke it by holding on her turn.
  bluffs = if gesture.promise is :peace {
    record.bluff_count()
  } else {
    record.bluffs[Int(conduct)]
  }

  1 + bluff_weight * bluffs
}
