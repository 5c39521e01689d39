// A day ends with an act or a signing, and the next begins at once.
import ../game { Game }
import ../hallway { Matter }
import ../pose { Conduct, Pose }
import ../treaty { Exchange }

pub fn signing_ends_the_day(edit game: Game, pose: Pose) -> Exchange {
  spec before = old game

  // Rule: A signing ends the day, and no other showing does.
  claim if result.agreement() is not none {
    is_next_morning(game, before)
  } else {
    game.day == before.day and game.today == before.today
  }

  game.show(pose)
}

pub fn acting_ends_the_day(edit game: Game, conduct: Conduct) {
  // Rule: Any act ends the day.
  claim is_next_morning(game, old game)

  _ = game.act(conduct)
}

// A new day brings the matter that's due, and nothing from yesterday's talks. Cover never comes on
// two days in a row.
spec fn is_next_morning(game: Game, before: Game) -> Bool {
  game.day == before.day + 1
    and keeps_agenda(game)
    and game.talks.seen.is_empty()
    and game.talks.draft is none
    and (before.today.cover == :nothing or game.today.cover == :nothing)
}

// Whether today's matter is the one that's due. They come up in rotation, but on even days a
// settled one makes room for an unsettled one.
pub spec fn keeps_agenda(game: Game) -> Bool {
  due: Matter = match game.day % 3 {
    1 => :hallway
    2 => :radiator
    else => :bowl
  }

  if game.day % 2 == 0
      and game.treaties.has(due)
      and any matter: Matter { not game.treaties.has(matter) } {
    not game.treaties.has(game.matter())
  } else {
    game.matter() == due
  }
}
