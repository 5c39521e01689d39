AFTER YOU, SAID THE CAT

The hallway is one cat wide. Every day you meet the Duchess in it. Win her
over to treaties on the hallway, the radiator and the bowl.

Set a part, such as `ears flat` or `tail low`, and read your subtitle. Then
`show` her the pose, and `yield`, `hold` or `push`. For the rest, `help`.

=== Day 1: the hallway ===
The Duchess is on her official patrol of the hallway. She is brisk, and has
a great deal of nothing to get through.
You: ears flat, tail relaxed, eyes relaxed
    "I am coming through, and regret in advance whatever is in the way."
You: ears flat, tail relaxed, slow blink
    "I am coming through, and regret in advance whatever is in the way. I
    mean you no harm, apart from the harm described above."
       =-___-=      <\___/>
       ( u.u )      ( o.o )
     ~~(_m_m_)      (_m_m_)___
The Duchess: ears aside, tail low, eyes relaxed
    "Proceed. We can spare you four seconds. We had in any case forgotten
    where we were going."
What she thinks you'll do: yield 33%, hold 33%, push 33%.
You hold. She discovers an urgent need to wash, and you stroll by.
  ears flat: A BLUFF. Her trust in it: 66% -> 50%
  slow blink: proved true. Her trust in it: 66% -> 71%
  Goodwill 3/10, respect 4/10 (+2)

=== Day 2: the radiator ===
The Duchess is bound for the radiator, having felt a chill. She is gracious,
having been told that she is beautiful. The laundry basket is out: neither
can see the other's tail.
The talks are adjourned for a nap.
