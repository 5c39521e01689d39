// The circumstances of one day's meeting, which follow from the game's seed.
import random
import ./hallway { Errand, Matter }
import ./rival { Mood }
import ./sight { Cover }

pub type Seed = u32
pub type Day = Int where it >= 1

pub data Scene { errand: Errand, mood: Mood, cover: Cover }

// The first meeting is always an easy one to learn from.
pub const first = Scene { errand: :patrol, mood: :brisk, cover: :nothing }

const covers: [Cover] = [:nothing, :nothing, :nothing, :nothing, :coat, :basket, :glare]

// The matters come up in rotation, so that a player can plan for the next one.
pub fn draw(seed: Seed, day: Day, has_grudge: Bool) -> Scene {
  var rng = random.stream(seed, day)
  matter = Matter.all[(day - 1) % Matter.all.size]
  errand = pick(edit rng, Errand.all.filter(errand => errand.matter == matter))
  cover = pick(edit rng, covers)
  Scene { errand, mood: if has_grudge { :prickly } else { pick(edit rng, Mood.all) }, cover }
}

fn pick<T: Copy>(edit rng: random.Rng, choices: [T]) -> T {
  rng.choice(choices) else panic("every list of choices has an item")
}

test "the hallway, the radiator and the bowl take turns" (seed: Seed) {
  expect [4, 5, 6].map(day => draw(seed, day, false).errand.matter) == [:hallway, :radiator, :bowl]
}

test "every errand, mood and cover comes up" {
  scenes = List.filled_by(100, index => draw(1, index + 2, false))
  expect Set.of(scenes.map(scene => scene.errand)).size == Errand.all.size
  expect Set.of(scenes.map(scene => scene.mood)).size == Mood.all.size
  expect Set.of(scenes.map(scene => scene.cover)).size == Cover.all.size
}
