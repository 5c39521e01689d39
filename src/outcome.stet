// How a meeting ends, and what that does to relations between the cats.
import ./pose { Conduct }

pub type Cat = you | her

pub table Outcome | first: Cat? | goodwill: Int | respect: Int | leaves_grudge: Bool {
  courtesies      | none        | 2             | 0            | false
  you_gave_way    | :her        | 2             | -1           | false
  she_gave_way    | :you        | 0             | 2            | false
  vigil           | none        | 0             | 1            | false
  she_shoved      | :her        | 0             | -1           | false
  you_swept_by    | :you        | -1            | 2            | false
  you_shoved      | :you        | -2            | 2            | false
  scuffle         | none        | -3            | 1            | true
  signing         | none        | -3            | 0            | false
  you_kept_treaty | :her        | 1             | 1            | false
  she_kept_treaty | :you        | 0             | 0            | false
  breach          | :you        | -5            | 0            | true
}

pub table outcome_of(yours: Conduct, hers: Conduct) -> Outcome {
  :yield | :yield => :courtesies
  :yield | _      => :you_gave_way
  :hold  | :yield => :she_gave_way
  :hold  | :hold  => :vigil
  :hold  | :push  => :she_shoved
  :push  | :yield => :you_swept_by
  :push  | :hold  => :you_shoved
  :push  | :push  => :scuffle
}

pub const max_level = 10
pub type Level = Int where 0 <= it <= max_level

// How much she likes the player, and how seriously she takes them.
// It's saved, so read `has_every_part` in saved_game.stet before you add a field.
pub data Relations { goodwill: Level = 3, respect: Level = 2 }

// Keeping treaties wins enough respect for a treaty of turns, and no more.
const max_respect_from_treaties = 4

pub fn Relations.after(self, outcome: Outcome) -> Relations {
  is_taken_for_granted = outcome is :you_kept_treaty and @respect >= max_respect_from_treaties
  @shifted(outcome.goodwill, if is_taken_for_granted { 0 } else { outcome.respect })
}

// Both are gauges, which stop at their ends.
fn Relations.shifted(self, goodwill: Int, respect: Int) -> Relations {
  Relations {
    goodwill: (@goodwill + goodwill).clamp(0, max_level),
    respect: (@respect + respect).clamp(0, max_level),
  }
}

test "the firmer cat goes first, and equals get nowhere" {
  yours = each(Conduct.all)
  hers = each(Conduct.all)
  expected: Cat? = if yours == hers { none } else if Int(yours) > Int(hers) { :you } else { :her }
  expect outcome_of(yours, hers).first == expected
}

expect Relations { goodwill: 1, respect: 9 }.shifted(-3, 2)
  == Relations { goodwill: 0, respect: 10 }

expect Outcome.all.filter(outcome => outcome.leaves_grudge) == [:scuffle, :breach]
