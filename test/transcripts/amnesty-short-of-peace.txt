AFTER YOU, SAID THE CAT

The hallway is one cat wide. Every day you meet the Duchess in it. Win her
over to treaties on the hallway, the radiator and the bowl.

Set a part, such as `ears flat` or `tail low`, and read your subtitle. Then
`show` her the pose, and `yield`, `hold` or `push`. For the rest, `help`.

=== Day 13: the hallway ===
The Duchess is on her official patrol of the hallway. She is brisk, and has
a great deal of nothing to get through.
You: ears relaxed, tail up, eyes relaxed
    "I propose, as the Hallway Convention, that we take turns, like
    civilized predators."
You: ears relaxed, tail up, slow blink
    "I propose, as the Hallway Convention, that we take turns, like
    civilized predators. I hereby assent that we shall take turns."
     |  /\_/\        /\_/\
     | ( u.u )      ( u.u )
      \(_m_m_)      (_m_m_)~~
The Duchess: ears relaxed, tail relaxed, slow blink
    "We assent to the Hallway Convention. Have a copy left somewhere that we
    can sit on it."
SIGNED: the Hallway Convention. You take turns.
Noses are touched. She feels that she has been generous enough for now.
  Goodwill 5/10 (-3), respect 4/10

=== Day 14: the radiator ===
The Duchess is racing for the radiator, with snow on her paws. She is
gracious, having been told that she is beautiful. The laundry basket is out:
neither can see the other's tail.
Her ledger:      promises      true  false  trust
  ears aside     I'll yield       0      0    66%
  ears forward   I'll hold        0      0    66%
  ears flat      I'll push        0      0    66%
  tail low       I'll yield       0      0    66%
  tail wrapped   I'll hold        0      0    66%
  tail lashing   I'll push        0      0    66%
  tail up        I won't push     0      0    66%
  eyes away      I'll yield       0      0    66%
  eyes narrowed  I'll hold        0      0    66%
  eyes staring   I'll push        0      3    33%
  slow blink     I won't push     3      0    77%
  your word      all of these     3      3    46%
Treaties:
  hallway:  You take turns.
  radiator: No treaty.
  bowl:     She goes first.
Goodwill 5/10, respect 4/10.
Times that each has gone first: you 2, the Duchess 6.
