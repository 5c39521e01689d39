AFTER YOU, SAID THE CAT

The hallway is one cat wide. Every day you meet the Duchess in it. Win her
over to treaties on the hallway, the radiator and the bowl.

Set a part, such as `ears flat` or `tail low`, and read your subtitle. Then
`show` her the pose, and `yield`, `hold` or `push`. For the rest, `help`.

=== Day 1: the hallway ===
The Duchess is on her official patrol of the hallway. She is brisk, and has
a great deal of nothing to get through.
You hold. She discovers an urgent need to wash, and you stroll by.
  Goodwill 3/10, respect 4/10 (+2)

=== Day 2: the radiator ===
The Duchess is racing for the radiator, with snow on her paws. She is
drowsy, and has a crease down one side. The laundry basket is out: neither
can see the other's tail.
You both hold. The talks continue, asleep, until nobody recalls the topic.
  Goodwill 3/10, respect 5/10 (+1)

=== Day 3: the bowl ===
The Duchess is heading for the bowl, four minutes late to eat. She is
gracious, having been told that she is beautiful.
