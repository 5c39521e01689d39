// How a meeting ends, and what that does to relations between the cats.
import ./pose { Conduct }

pub type Cat = you | her

pub const max_level = 10
pub type Level = Int where 0 <= it <= max_level

// An ending raises respect only as far as `up_to`. So keeping treaties wins enough for a treaty of
// turns, and no more.
pub table Outcome | first: Cat? | goodwill: Int | respect: Int | up_to: Level
    | leaves_grudge: Bool {
  courtesies      | none | 2  | 0  | max_level | false
  you_gave_way    | :her | 2  | -1 | max_level | false
  she_gave_way    | :you | 0  | 2  | max_level | false
  vigil           | none | 0  | 1  | max_level | false
  she_shoved      | :her | 0  | -1 | max_level | false
  you_swept_by    | :you | -1 | 2  | max_level | false
  you_shoved      | :you | -2 | 2  | max_level | false
  scuffle         | none | -3 | 1  | max_level | true
  signing         | none | -3 | 0  | max_level | false
  you_kept_treaty | :her | 1  | 1  | 4         | false
  she_kept_treaty | :you | 0  | 0  | max_level | false
  breach          | :you | -5 | 0  | max_level | true
}

pub table outcome_of(yours: Conduct, hers: Conduct) -> Outcome {
  :yield | :yield => :courtesies
  :yield | _      => :you_gave_way
  :hold  | :yield => :she_gave_way
  :hold  | :hold  => :vigil
  :hold  | :push  => :she_shoved
  :push  | :yield => :you_swept_by
  :push  | :hold  => :you_shoved
  :push  | :push  => :scuffle
}

// How much she likes the player, and how seriously she takes them.
// It's saved, so read `has_every_part` in saved_game.stet before you add a field.
pub data Relations { goodwill: Level = 3, respect: Level = 2 }

// Both are gauges, which stop at their ends.
pub fn Relations.after(self, outcome: Outcome) -> Relations {
  Relations {
    goodwill: (@goodwill + outcome.goodwill).clamp(0, max_level),
    respect: (@respect + outcome.respect).clamp(0, max(@respect, outcome.up_to)),
  }
}

test "the firmer cat goes first, and equals get nowhere" {
  yours = each(Conduct.all)
  hers = each(Conduct.all)
  expected: Cat? = if yours == hers { none } else if Int(yours) > Int(hers) { :you } else { :her }
  expect outcome_of(yours, hers).first == expected
}

expect Relations { goodwill: 1, respect: 9 }.after(:you_shoved)
  == Relations { goodwill: 0, respect: 10 }

expect Outcome.all.filter(outcome => outcome.leaves_grudge) == [:scuffle, :breach]
