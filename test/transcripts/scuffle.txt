AFTER YOU, SAID THE CAT

The hallway is one cat wide. Every day you meet the Duchess in it. Win her
over to treaties on the hallway, the radiator and the bowl.

Set a part, such as `ears flat` or `tail low`, and read your subtitle. Then
`show` her the pose, and `yield`, `hold` or `push`. For the rest, `help`.

=== Day 1: the hallway ===
The Duchess is on her official patrol of the hallway. She is brisk, and has
a great deal of nothing to get through.
You push. She has already stepped aside, and finds it all a little loud.
  Goodwill 2/10 (-1), respect 4/10 (+2)

=== Day 2: the radiator ===
The Duchess is bound for the radiator, having felt a chill. She is prickly,
and would like someone to ask why. A coat hangs low between you: neither can
see the other's ears.
You both push. The umbrella stand falls, and both sides blame the dog.
  Goodwill 0/10 (-2), respect 5/10 (+1)

=== Day 3: the bowl ===
The Duchess is flying to the bowl, having heard the can opener. She is
prickly, and would like someone to ask why.
You: ears flat, tail relaxed, eyes relaxed
    "Whoever stands between me and the bowl does so as a combatant."
You: ears flat, tail lashing, eyes relaxed
    "Whoever stands between me and the bowl does so as a combatant. The
    necessary preparations are well advanced."
You: ears flat, tail lashing, eyes staring
    "Whoever stands between me and the bowl does so as a combatant. The
    necessary preparations are well advanced. Please regard this as the
    final notice."
    (( =-___-=      =-___-= ))
     S ( O.O )      ( o.o ) S
      \(_m_m_)      (_m_m_)/
The Duchess: ears flat, tail lashing, eyes relaxed
    "Remove yourself, or be removed. The kibble is crying out for
    liberation."
What she thinks you'll do: yield 1%, hold 1%, push 96%.
You both push. There is a frank exchange of fur, and nobody gets through.
  ears flat: proved true. Her trust in it: 66% -> 71%
  tail lashing: proved true. Her trust in it: 66% -> 71%
  eyes staring: proved true. Her trust in it: 66% -> 71%
  Goodwill 0/10, respect 6/10 (+1)

=== Day 4: the hallway ===
The Duchess is in hot pursuit of a moth, down the hallway. She is prickly,
and would like someone to ask why.
