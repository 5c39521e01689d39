fn six_days(unsettled: [Matter]) -> List<Matter> {
  List.filled_by(6, index => agenda(index + 1, unsettled))
}

expect six_days(Matter.all) == [:hallway, :radiator, :bowl, :hallway, :radiator, :bowl]
expect six_days([]) == six_days(Matter.all)
expect six_days([:bowl]) == [:hallway, :bowl, :bowl, :bowl, :radiator, :bowl]

test "every errand, mood and cover comes up" {
  past = Past { unsettled: [], cover: :nothing, has_grudge: false }
  scenes = List.filled_by(100, index => draw(1, index + 2, past))
  expect Set.of(scenes.map(scene => scene.errand)).size == Errand.all.size
  expect Set.of(scenes.map(scene => scene.mood)).size == Mood.all.size
  expect Set.of(scenes.map(scene => scene.cover)).size == Cover.all.size
}

test "the day after any cover is clear" (seed: Seed, day: Day) {
  past = Past { unsettled: [], cover: each(:coat, :basket, :glare), has_grudge: false }
  expect draw(seed, day, past).cover == :nothing
}
