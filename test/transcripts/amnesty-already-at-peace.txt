AFTER YOU, SAID THE CAT

The hallway is one cat wide. Every day you meet the Duchess in it. Win her
over to treaties on the hallway, the radiator and the bowl.

Set a part, such as `ears flat` or `tail low`, and read your subtitle. Then
`show` her the pose, and `yield`, `hold` or `push`. For the rest, `help`.

=== Day 25: the hallway ===
The Duchess is on her official patrol of the hallway. She is gracious,
having been told that she is beautiful.
Under the Hallway Convention, she goes first today. Yield, or you break it.
Her ledger:      promises      true  false  trust
  ears aside     I'll yield       2      4    37%
  ears forward   I'll hold        0      0    66%
  ears flat      I'll push        0      0    66%
  tail low       I'll yield       0      0    66%
  tail wrapped   I'll hold        0      0    66%
  tail lashing   I'll push        0      0    66%
  tail up        I won't push     0      0    66%
  eyes away      I'll yield       0      0    66%
  eyes narrowed  I'll hold        0      0    66%
  eyes staring   I'll push        0      0    66%
  slow blink     I won't push     8      0    85%
  your word      all of these    10      4    58%
Treaties:
  hallway:  She goes first.
  radiator: You take turns.
  bowl:     You take turns.
Goodwill 9/10, respect 4/10.
Times that each has gone first: you 5, the Duchess 14.
You: ears relaxed, tail up, eyes relaxed
    "I propose, as the Hallway Convention, that we take turns, like
    civilized predators."
You: ears relaxed, tail up, slow blink
    "I propose, as the Hallway Convention, that we take turns, like
    civilized predators. I hereby assent that we shall take turns."
     |  /\_/\        /\_/\
     | ( u.u )      ( u.u )
      \(_m_m_)      (_m_m_)~~
The Duchess: ears relaxed, tail relaxed, slow blink
    "We assent to the Hallway Convention. We had always hoped that it would
    come to this."
SIGNED: the Hallway Convention. You take turns.
Noses are touched. She feels that she has been generous enough for now.
  Goodwill 6/10 (-3), respect 4/10

*** PEACE IN OUR HALLWAY, after 25 days ***
  hallway:  You take turns.
  radiator: You take turns.
  bowl:     You take turns.
History will call it a Concert of Equals. You are found asleep in one heap.
You may stay, to keep the peace or improve its terms, or quit.

=== Day 26: the radiator ===
The Duchess is racing for the radiator, with snow on her paws. She is
gracious, having been told that she is beautiful.
Under the Radiator Accord, she goes first today. Yield, or you break it.
Her ledger:      promises      true  false  trust
  ears aside     I'll yield       2      4    37%
  ears forward   I'll hold        0      0    66%
  ears flat      I'll push        0      0    66%
  tail low       I'll yield       0      0    66%
  tail wrapped   I'll hold        0      0    66%
  tail lashing   I'll push        0      0    66%
  tail up        I won't push     0      0    66%
  eyes away      I'll yield       0      0    66%
  eyes narrowed  I'll hold        0      0    66%
  eyes staring   I'll push        0      0    66%
  slow blink     I won't push     8      0    85%
  your word      all of these    10      4    58%
Treaties:
  hallway:  You take turns.
  radiator: You take turns.
  bowl:     You take turns.
Goodwill 6/10, respect 4/10.
Times that each has gone first: you 5, the Duchess 14.
