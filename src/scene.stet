// The circumstances of one day's meeting, which follow from the game's seed.
import random
import ./hallway { Errand, Matter }
import ./rival { Mood }
import ./sight { Cover }

pub type Seed = u32
pub type Day = Int where it >= 1

pub data Scene { errand: Errand, mood: Mood, cover: Cover }

// The first meeting is always an easy one to learn from.
pub const first = Scene { errand: :patrol, mood: :brisk, cover: :nothing }

// What the days before have left for this one. `unsettled` are the matters that have no treaty.
pub data Past { unsettled: List<Matter>, cover: Cover, has_grudge: Bool }

// Cover can block a treaty, so it never comes on two days in a row.
pub fn draw(seed: Seed, day: Day, past: Past) -> Scene {
  claim if past.cover != :nothing { result.cover == :nothing }
  claim if past.has_grudge { result.mood == :prickly }
  claim result.errand.matter == agenda(day, past.unsettled)

  var rng = random.stream(seed, day)
  matter = agenda(day, past.unsettled)
  Scene {
    errand: pick(edit rng, Errand.all.filter(errand => errand.matter == matter)),
    mood: if past.has_grudge { :prickly } else { pick(edit rng, Mood.all) },
    cover: if past.cover is :nothing { pick(edit rng, Cover.all) } else { :nothing },
  }
}

// The matters come up in rotation. On even days a settled one makes room for an unsettled one, so
// that the wait for the last treaty doesn't drag.
fn agenda(day: Day, unsettled: [Matter]) -> Matter {
  next = Matter.all[(day - 1) % Matter.all.size]
  if day % 2 == 0 and not unsettled.has(next) and unsettled.first() is some(open) {
    open
  } else {
    next
  }
}

fn pick<T: Copy>(edit rng: random.Rng, choices: [T]) -> T {
  rng.choice(choices) else panic("every list of choices has an item")
}
