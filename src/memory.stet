// What the other cat remembers of each gesture, and what she therefore expects.
import json { Json }
import ./pose { Conduct, Gesture }
import ./sight { Sight }

// She meets a new gesture as if it had come true four times, and been followed once by each of the
// two other conducts.
const benefit_of_the_doubt = 4
const initial_doubt = 2

// A bluff is twice as memorable as a promise that was kept.
const bluff_weight = 2

pub type Count = Size

// `bluffs` has a count for each conduct that the player followed in place of the promised one.
// It's saved, so read `has_every_part` in saved_game.stet before you add a field.
pub data Record { kept: Count = 0, bluffs: [Count; 3] = [0; 3] }

// An exact fraction. A rounded one would stop falling after enough bluffs.
pub data Trust { chances: Int, out_of: Int }

pub fn Trust.is_below(self, other: Trust) -> Bool {
  claim result == (@chances * other.out_of < other.chances * @out_of)

  i128(@chances) * other.out_of < i128(other.chances) * @out_of
}

// Her trust in a new gesture, which is two thirds. It's the bar that a blink has to clear for a
// treaty, the player's word for a bargain, and a gesture that has bluffed to keep its page.
const initial_trust = Record {}.trust()
pub const initial_percent = initial_trust.percent_rounded_down()

pub fn Trust.is_above_initial(self) -> Bool { initial_trust.is_below(self) }

pub fn Trust.percent(self) -> Int {
  // It's above 66 exactly when the trust is above two thirds, and is otherwise rounded down.
  claim if @chances >= 0 and @out_of > 0 {
    (result > 66) == (3 * @chances > 2 * @out_of)
      and (result == 100 * @chances / @out_of or (result == 67 and 100 * @chances < 67 * @out_of))
  }

  // What clears her bar mustn't show as the same figure as the bar.
  figure = @percent_rounded_down()
  if figure == initial_percent and @is_above_initial() { figure + 1 } else { figure }
}

fn Trust.percent_rounded_down(self) -> Int { 100 * @chances / @out_of }

pub fn Record.bluff_count(self) -> Int { @bluffs[0] + @bluffs[1] + @bluffs[2] }

pub fn Record.trust(self) -> Trust {
  // It starts at 4 in 6. A kept promise adds one to both numbers, and a bluff two to the second.
  claim result.chances == 4 + @kept
  claim result.out_of == 6 + @kept + 2 * (@bluffs[0] + @bluffs[1] + @bluffs[2])

  chances = benefit_of_the_doubt + @kept
  Trust { chances, out_of: chances + initial_doubt + bluff_weight * @bluff_count() }
}

// It's saved, so read `has_every_part` in saved_game.stet before you add a field.
pub type Memory { records: Map<Gesture, Record> = Map() }
  // Doing just what was promised is never on record as a bluff.
  claim every gesture, record in @records {
    if gesture.promise is :conduct(promised) { record.bluffs[Int(promised)] == 0 }
  }

pub Memory is Json

pub fn Memory.new() -> Memory { Memory {} }

pub fn Memory.record(self, gesture: Gesture) -> Record { @records.get(gesture) else Record {} }

pub fn Memory.trust(self, gesture: Gesture) -> Trust { @record(gesture).trust() }

// The totals of her whole ledger.
pub fn Memory.totals(self) -> Record {
  claim result.kept == @true_count() and result.bluff_count() == @false_count()

  var totals = Record {}
  for gesture in Gesture.all {
    record = @record(gesture)
    totals.kept += record.kept
    for at, count in record.bluffs { totals.bluffs[at] += count }
  }

  totals
}

// The player's word is her trust in all of their signals, as if those were one gesture.
pub fn Memory.word(self) -> Trust {
  claim result.chances == 4 + @true_count()
  claim result.out_of == 6 + @true_count() + 2 * @false_count()

  @totals().trust()
}

pub spec fn Memory.true_count(self) -> Int { Gesture.all.sum(gesture => @record(gesture).kept) }

pub spec fn Memory.false_count(self) -> Int {
  Gesture.all.sum(gesture => @record(gesture).bluff_count())
}

// Whether the player's word is above two thirds.
pub spec fn Memory.has_good_word(self) -> Bool {
  3 * (4 + @true_count()) > 2 * (6 + @true_count() + 2 * @false_count())
}

// When a signal proves false. This is written out apart from the gestures' table, to check it.
pub spec fn is_false(gesture: Gesture, conduct: Conduct, is_breach: Bool) -> Bool {
  match gesture {
    :aside | :low | :away => conduct != :yield
    :forward | :wrapped | :narrowed => conduct != :hold
    :flat | :lashing | :staring => conduct != :push
    :up => conduct == :push
    :blink => conduct == :push or is_breach
  }
}

// Whether this is the earlier record with one more entry.
pub spec fn Record.follows(self, earlier: Record, conduct: Conduct, is_bluff: Bool) -> Bool {
  @kept == earlier.kept + (if is_bluff { 0 } else { 1 }) and every other: Conduct {
    @bluffs[Int(other)]
      == earlier.bluffs[Int(other)] + if is_bluff and other == conduct { 1 } else { 0 }
  }
}

// Compares each of a day's signals with what the player then did. The blink sealed the treaty, so
// any breach makes it false, even without a push.
pub fn Memory.judge(edit self, signals: Set<Gesture>, conduct: Conduct, is_breach: Bool) {
  claim every gesture: Gesture {
    if not signals.has(gesture) {
      @record(gesture) == (old self).record(gesture)
    } else if is_false(gesture, conduct, is_breach) {
      @trust(gesture).is_below((old self).trust(gesture))
    } else {
      (old self).trust(gesture).is_below(@trust(gesture))
    }
  }

  // Each signal is counted once, and a bluff is filed under what the player did instead.
  claim every gesture in signals {
    @record(gesture)
      .follows((old self).record(gesture), conduct, is_false(gesture, conduct, is_breach))
  }

  for gesture in signals {
    is_kept = gesture.is_kept_by(conduct) and not (is_breach and gesture is :blink)
    if is_kept { @note_kept(gesture) } else { @note_bluff(gesture, conduct) }
  }
}

pub fn Memory.note_kept(edit self, gesture: Gesture) {
  @records.get_or_insert(gesture, Record {}).kept += 1
}

pub fn Memory.note_bluff(edit self, gesture: Gesture, conduct: Conduct) {
  require gesture.promise != :conduct(conduct)

  @records.get_or_insert(gesture, Record {}).bluffs[Int(conduct)] += 1
}

// Whether this is the earlier record after an amnesty. Four true signals make up for a false one,
// so a record with more than that is better than a fresh page.
pub spec fn Record.is_pardon_of(self, earlier: Record) -> Bool {
  bluffs = earlier.bluff_count()
  self == if bluffs > 0 and earlier.kept <= 4 * bluffs { Record {} } else { earlier }
}

// Starts a fresh page for each gesture that has bluffed her. But only a bluff may lower her trust,
// so one that she trusts more than a new gesture keeps its page.
pub fn Memory.grant_amnesty(edit self) {
  claim every gesture: Gesture { @record(gesture).is_pardon_of((old self).record(gesture)) }

  @records.retain((_, record) => record.bluff_count() == 0 or record.trust().is_above_initial())
}

// What one part tells her of this conduct. A part that's relaxed or hidden favors none.
pub spec fn Memory.weight(self, part: Gesture?, conduct: Conduct) -> Int {
  claim result >= 1

  gesture = part else return 1
  record = @record(gesture)
  if not is_false(gesture, conduct, false) { return 4 + record.kept }
  if gesture is :up | :blink {
    return 1 + 2 * (record.bluffs[0] + record.bluffs[1] + record.bluffs[2])
  }

  1 + 2 * record.bluffs[Int(conduct)]
}

pub spec fn Memory.odds(self, sight: Sight, conduct: Conduct) -> Int {
  pose = sight.pose
  @weight(pose.ears, conduct) * @weight(pose.tail, conduct) * @weight(pose.eyes, conduct)
}

// How strongly she expects this conduct, in proportion to the other two. Gestures that agree
// multiply, and one that's always followed by the wrong conduct comes to predict that one.
pub fn Memory.expectation(self, sight: Sight, conduct: Conduct) -> i128 {
  claim result == @odds(sight, conduct)

  var weight: i128 = 1
  for gesture in sight.pose.gestures() { weight *= @evidence(gesture, conduct) }
  weight
}

fn Memory.evidence(self, gesture: Gesture, conduct: Conduct) -> Int {
  claim result == @weight(gesture, conduct)

  record = @record(gesture)
  if gesture.is_kept_by(conduct) { return benefit_of_the_doubt + record.kept }

  // A broken peace warns her of a push, even if the player broke it by holding on her turn.
  bluffs = if gesture.promise is :peace {
    record.bluff_count()
  } else {
    record.bluffs[Int(conduct)]
  }

  1 + bluff_weight * bluffs
}
