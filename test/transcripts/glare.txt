AFTER YOU, SAID THE CAT

The hallway is one cat wide. Every day you meet the Duchess in it. Win her
over to treaties on the hallway, the radiator and the bowl.

Set a part, such as `ears flat` or `tail low`, and read your subtitle. Then
`show` her the pose, and `yield`, `hold` or `push`. For the rest, `help`.

=== Day 13: the hallway ===
The Duchess is on her official patrol of the hallway. She is brisk, and has
a great deal of nothing to get through. The sun is glaring off the mirror:
neither can see the other's eyes.
You: ears relaxed, tail up, eyes relaxed
    "I propose, as the Hallway Convention, that we take turns, like
    civilized predators."
You: ears relaxed, tail up, slow blink
    "I propose, as the Hallway Convention, that we take turns, like
    civilized predators. (Off the record, in the glare: I am, in fact,
    rather fond of you.)"
     |  /\_/\        |\_|\
     | (#####)      (#####)
      \(_m_m_)      (_===_))
The Duchess: ears forward, tail wrapped, eyes hidden
    "We have the floor, and do not propose to yield it. You may think of us
    as a new wall."
What she thinks you'll do: yield 44%, hold 44%, push 11%.
She declines: nothing can be signed in this glare, since a blink can't be
seen.
You become briefly two-dimensional. She goes first, and is gratified.
  tail up: proved true. Her trust in it: 66% -> 71%
  Goodwill 10/10 (+1), respect 4/10 (-1)

=== Day 14: the radiator ===
The Duchess is racing for the radiator, with snow on her paws. She is
gracious, having been told that she is beautiful.
