// The hallway, and what the cats contend for in it.

pub table Matter | treaty: Str {
  hallway        | "the Hallway Convention"
  radiator       | "the Radiator Accord"
  bowl           | "the Peace of the Bowl"
}

// Why the other cat is in the hallway. `stake` is how much she wants to get through first.
pub table Errand | matter: Matter | stake: Int | purpose: Str {
  stroll         | :hallway       | 3          | "on her way to be at the other end of the hallway"
  patrol         | :hallway       | 5          | "on her official patrol of the hallway"
  moth           | :hallway       | 8          | "in hot pursuit of a moth, down the hallway"
  nap            | :radiator      | 4          | "drifting toward the radiator for her third nap"
  chill          | :radiator      | 6          | "bound for the radiator, having felt a chill"
  frost          | :radiator      | 8          | "racing for the radiator, with snow on her paws"
  inspection     | :bowl          | 4          | "off to check that the bowl is still there"
  breakfast      | :bowl          | 7          | "heading for the bowl, four minutes late to eat"
  tuna           | :bowl          | 9          | "flying to the bowl, having heard the can opener"
}
