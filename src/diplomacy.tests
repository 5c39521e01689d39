import ./hallway { Errand }
import ./helpers { pose_of }
import ./pose { Gesture }
import ./sight { Cover }

fn position(goodwill: Int, respect: Int, cover: Cover = :nothing) -> Position {
  Position {
    today: Scene { errand: :chill, mood: :brisk, cover },
    relations: Relations { goodwill, respect },
    blink_trust: Trust { chances: 5, out_of: 7 },
    word: Trust { chances: 5, out_of: 7 },
    in_force: [none, none, none],
  }
}

fn Position.answer_to(self, gestures: [Gesture]) -> Pose? {
  @answer(Sight(pose_of(gestures), @today.cover), none)
}

test "each objection, at its boundary" {
  ready = position(6, 4)
  expect ready.objection(:single(:turns)) is none
  expect position(5, 4).objection(:single(:turns)) == :needs_goodwill(6)
  expect position(6, 3).objection(:single(:turns)) == :needs_respect(4)
  expect position(6, 4, :glare).objection(:single(:turns)) == :cannot_see_eyes
  expect Position { ..ready, in_force: [none, :turns, none] }.objection(:single(:turns))
    == :already_in_force
  expect Position { ..ready, blink_trust: Trust { chances: 4, out_of: 6 } }.objection(
    :single(:turns)
  ) == :doubts_blink
}

test "at the best of relations, she accepts any terms on any matter" {
  today = Scene { errand: each(:moth, :frost, :tuna), mood: each(Mood.all), cover: :nothing }
  expect Position { ..position(10, 10), today }.objection(:single(each(Terms.all))) is none
}

test "she assents, makes a counteroffer or passes" {
  expect position(6, 4).answer_to([:up]) == Pose { eyes: :blink }
  expect position(6, 4).answer_to([:flat, :up]) == her_offer(:turns)
  expect position(6, 3).answer_to([:up]) == her_offer(:she_first)
  expect position(6, 4).answer_to([:blink]) == her_offer(:turns)
  expect position(6, 4).answer_to([:aside]) is none
  expect position(4, 4).answer_to([:up]) is none
}

test "she makes no offer that can't be seen for what it is" {
  expect position(6, 3, :coat).answer_to([:blink]) is none
  expect position(6, 4, :coat).answer_to([:blink]) == her_offer(:turns)
  expect position(6, 4, :basket).answer_to([:blink]) is none
}

// The goodwill and the respect that she says these terms need.
fn price(terms: Terms, errand: Errand, mood: Mood) -> (Int, Int) {
  today = Scene { errand, mood, cover: :nothing }
  some(:needs_goodwill(goodwill)) = Position { ..position(0, 10), today }.objection(:single(terms))
    else panic("goodwill is all that's lacking")
  respect = if Position { ..position(10, 0), today }.objection(:single(terms))
      is some(:needs_respect(level)) {
    level
  } else {
    0
  }

  (goodwill, respect)
}

test "she accepts at the levels that she names, and at none below" {
  terms = each(Terms.all)
  today = Scene { errand: each(:moth, :frost, :tuna), mood: each(Mood.all), cover: :nothing }
  (goodwill_needed, respect_needed) = price(terms, today.errand, today.mood)
  for goodwill in 0..=10 {
    for respect in 0..=10 {
      expect (Position { ..position(goodwill, respect), today }.objection(:single(terms)) is none)
        == (goodwill >= goodwill_needed and respect >= respect_needed)
    }
  }
}

test "goodwill depends on the terms, the matter and her mood, and respect on the terms alone" {
  expect Terms.all.map(terms => price(terms, :moth, :brisk)) == [(4, 0), (5, 4), (7, 8)]
  expect [Errand.stroll, :nap, :tuna].map(errand => price(:turns, errand, :brisk))
    == [(5, 4), (6, 4), (7, 4)]
  expect [Mood.gracious, :drowsy, :prickly].map(mood => price(:turns, :moth, mood))
    == [(4, 4), (5, 4), (6, 4)]
}

const bowl_for_radiator = Deal.bargain(Bargain { yours: :bowl, hers: :radiator })

test "she declines a bargain for the first reason that applies" {
  two_thirds = Trust { chances: 8, out_of: 12 }
  just_above = Trust { chances: 6667, out_of: 10_000 }
  var talks = Position {
    ..position(5, 3, :glare),
    blink_trust: two_thirds,
    word: two_thirds,
    in_force: each([none, :she_first, none], [none, none, :you_first]),
  }

  expect talks.objection(bowl_for_radiator) == :cannot_see_eyes
  talks.today.cover = :nothing
  expect talks.objection(bowl_for_radiator) == :half_in_force
  talks.in_force = [:she_first, :you_first, :she_first]
  expect talks.objection(bowl_for_radiator) == :doubts_blink
  talks.blink_trust = just_above
  expect talks.objection(bowl_for_radiator) == :doubts_word
  talks.word = just_above
  expect talks.objection(bowl_for_radiator) == :needs_goodwill(6)
  talks.relations.goodwill = 6
  expect talks.objection(bowl_for_radiator) == :needs_respect(4)
  talks.relations.respect = 4
  expect talks.objection(bowl_for_radiator) is none
}

test "a bargain's goodwill depends on how she ranks its matters, and on her mood" {
  (yours, hers, goodwill) = each(
    (Matter.hallway, Matter.bowl, 3),
    (Matter.hallway, Matter.radiator, 4),
    (Matter.radiator, Matter.bowl, 4),
    (Matter.radiator, Matter.hallway, 6),
    (Matter.bowl, Matter.radiator, 6),
    (Matter.bowl, Matter.hallway, 7),
  )
  (mood, extra) = each((Mood.gracious, -1), (Mood.drowsy, 0), (Mood.brisk, 0), (Mood.prickly, 1))
  errand = each(Errand.all.filter(errand => errand.matter == yours or errand.matter == hers))
  talks = Position { ..position(0, 4), today: Scene { errand, mood, cover: :nothing } }
  expect talks.objection(:bargain(Bargain { yours, hers })) == :needs_goodwill(goodwill + extra)
}

test "only a bargain needs the player's word" {
  talks = Position { ..position(10, 10), word: Trust { chances: 4, out_of: 400 } }
  expect talks.objection(:single(each(Terms.all))) is none
}
