AFTER YOU, SAID THE CAT

The hallway is one cat wide. Every day you meet the Duchess in it. Win her
over to treaties on the hallway, the radiator and the bowl.

Set a part, such as `ears flat` or `tail low`, and read your subtitle. Then
`show` her the pose, and `yield`, `hold` or `push`. For the rest, `help`.

=== Day 7: the hallway ===
The Duchess is on her official patrol of the hallway. She is gracious,
having been told that she is beautiful.
Under the Hallway Convention, she goes first today. Yield, or you break it.
You: ears relaxed, tail up, eyes relaxed
    "I propose, as the Hallway Convention, that we take turns, like
    civilized predators."
     |  /\_/\       <\___/>
     | ( o.o )      ( o.o )
      \(_m_m_)      (_===_))
The Duchess: ears aside, tail wrapped, eyes relaxed
    "After you, dear colleague. It would give us such pleasure. You will, of
    course, have to do it without our moving."
What she thinks you'll do: yield 44%, hold 44%, push 11%.
She declines: she doesn't like you enough. Today those terms need goodwill
4, and you have 0.
It was her turn. You go first over her astonishment, and the treaty is void.
  tail up: proved true. Her trust in it: 66% -> 71%
  slow blink: A BLUFF. Her trust in it: 77% -> 63%
  Goodwill 0/10, respect 0/10

=== Day 8: the hallway ===
The Duchess is in hot pursuit of a moth, down the hallway. She is prickly,
and would like someone to ask why. A coat hangs low between you: neither can
see the other's ears.
