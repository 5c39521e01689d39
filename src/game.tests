import ./helpers { pose_of }
import ./memory { Record }

fn meeting(today: Scene) -> Game { Game { seed: 1, today } }

test "she gives way to a threat, and trusts it more when it's carried out" {
  var game = Game(1)
  expect game.show(pose_of([:flat])).pose == pose_of([:aside, :low])
  expect game.act(:push) == :you_swept_by
  expect game.memory.record(:flat) == Record { kept: 1 }
  expect game.relations == Relations { goodwill: 2, respect: 4 }
  expect (game.day, game.score) == (2, Score { you: 1 })
}

test "a signal that was withdrawn still counts, once, and only for that day" {
  var game = Game(1)
  for gesture in [Gesture.flat, :flat, :aside] { _ = game.show(pose_of([gesture])) }
  _ = game.act(:yield)
  _ = game.act(:hold)
  expect game.memory.record(:flat) == Record { bluffs: [1, 0, 0] }
  expect game.memory.record(:aside) == Record { kept: 1 }
}

test "a hidden gesture neither sways her nor counts as a bluff" {
  var game = meeting(Scene { errand: :draft, mood: :brisk, cover: :basket })
  expect game.show(pose_of([:lashing])).pose == pose_of([:flat])
  _ = game.act(:yield)
  expect game.memory == Memory()
}

test "she is prickly on the day after a scuffle" (seed: Seed) {
  var game = Game { seed, today: Scene { errand: :tuna, mood: :brisk, cover: :nothing } }
  expect game.act(:push) == :scuffle
  expect game.today.mood == :prickly
}
