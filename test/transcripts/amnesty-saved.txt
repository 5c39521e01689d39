AFTER YOU, SAID THE CAT

The hallway is one cat wide. Every day you meet the Duchess in it. Win her
over to treaties on the hallway, the radiator and the bowl.

Set a part, such as `ears flat` or `tail low`, and read your subtitle. Then
`show` her the pose, and `yield`, `hold` or `push`. For the rest, `help`.

=== Day 20: the radiator ===
The Duchess is racing for the radiator, with snow on her paws. She is
gracious, having been told that she is beautiful. The laundry basket is out:
neither can see the other's tail.
Under the Radiator Accord, she goes first today. Yield, or you break it.
Her ledger:      promises      true  false  trust
  ears aside     I'll yield       0      0    66%
  ears forward   I'll hold        0      0    66%
  ears flat      I'll push        0      0    66%
  tail low       I'll yield       3      0    77%
  tail wrapped   I'll hold        0      0    66%
  tail lashing   I'll push        0      0    66%
  tail up        I won't push     0      0    66%
  eyes away      I'll yield       0      0    66%
  eyes narrowed  I'll hold        0      0    66%
  eyes staring   I'll push        0      0    66%
  slow blink     I won't push     5      0    81%
  your word      all of these     8      0    85%
Treaties:
  hallway:  You take turns.
  radiator: You take turns.
  bowl:     You take turns.
Goodwill 7/10, respect 5/10.
Times that each has gone first: you 4, the Duchess 9.
You: ears flat, tail relaxed, eyes relaxed
    "I shall shortly be on the radiator, by way of you if need be."
    ###=-___-=      <\___/>###
    ###( o.o )      ( o.o )###
    ###(_m_m_)      (_m_m_)###
The Duchess: ears aside, tail hidden, eyes relaxed
    "After you, dear colleague. It would give us such pleasure."
What she thinks you'll do: yield 16%, hold 16%, push 66%.
You honor the treaty. She goes first, and almost looks at you.
  ears flat: A BLUFF. Her trust in it: 66% -> 50%
  slow blink: proved true. Her trust in it: 81% -> 83%
  Goodwill 8/10 (+1), respect 5/10

=== Day 21: the bowl ===
The Duchess is flying to the bowl, having heard the can opener. She is
prickly, and would like someone to ask why.
Under the Peace of the Bowl, she goes first today. Yield, or you break it.
