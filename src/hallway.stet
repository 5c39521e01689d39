// The hallway, and what the cats contend for in it.

pub type Matter = hallway | radiator | bowl
