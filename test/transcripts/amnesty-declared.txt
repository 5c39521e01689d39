AFTER YOU, SAID THE CAT

The hallway is one cat wide. Every day you meet the Duchess in it. Win her
over to treaties on the hallway, the radiator and the bowl.

Set a part, such as `ears flat` or `tail low`, and read your subtitle. Then
`show` her the pose, and `yield`, `hold` or `push`. For the rest, `help`.

=== Day 19: the hallway ===
The Duchess is on her official patrol of the hallway. She is brisk, and has
a great deal of nothing to get through.
You: ears aside, tail relaxed, eyes relaxed
    "After you. I insist, and shall be wounded if you refuse."
You: ears aside, tail up, eyes relaxed
    "After you. I insist, and shall be wounded if you refuse. I propose, as
    the Hallway Convention, that your precedence be recognized in
    perpetuity."
You: ears aside, tail up, eyes relaxed, paw at the bowl
    "After you. I insist, and shall be wounded if you refuse. I propose, as
    the Grand Bargain, that the bowl shall be mine, and the hallway yours."
     | <\___/>       |\_|\  |
     | ( o.o )      ( u.u ) |
      \(_m_m_)      (_m_m_)/
The Duchess: ears forward, tail up, slow blink
    "We lay before you the Hallway Convention, to which we have already
    assented. It provides that you and we shall take turns, beginning,
    naturally, with us."
She declines: she remembers your bluffs. Your word is at 33%, and a bargain
needs it above 66%.
On the table: You take turns. To sign, `blink` and `show`.
You: ears relaxed, tail relaxed, eyes relaxed
    "I am a cat, and I am here. I have no further statement at this time."
Her ledger:      promises      true  false  trust
  ears aside     I'll yield       0      0    66%
  ears forward   I'll hold        0      0    66%
  ears flat      I'll push        0      6    22%
  tail low       I'll yield       3      0    77%
  tail wrapped   I'll hold        0      0    66%
  tail lashing   I'll push        1      6    26%
  tail up        I won't push     0      0    66%
  eyes away      I'll yield       0      0    66%
  eyes narrowed  I'll hold        0      0    66%
  eyes staring   I'll push        0      0    66%
  slow blink     I won't push     5      0    81%
  your word      all of these     9     12    33%
Treaties:
  hallway:  No treaty.
  radiator: You take turns.
  bowl:     You take turns.
Goodwill 10/10, respect 5/10.
Times that each has gone first: you 4, the Duchess 9.
You: ears relaxed, tail up, eyes relaxed
    "I propose, as the Hallway Convention, that we take turns, like
    civilized predators."
You: ears relaxed, tail up, slow blink
    "I propose, as the Hallway Convention, that we take turns, like
    civilized predators. I hereby assent that we shall take turns."
     |  /\_/\        /\_/\
     | ( u.u )      ( u.u )
      \(_m_m_)      (_m_m_)~~
The Duchess: ears relaxed, tail relaxed, slow blink
    "We assent to the Hallway Convention. Have a copy left somewhere that we
    can sit on it."
SIGNED: the Hallway Convention. You take turns.
Noses are touched. She feels that she has been generous enough for now.
  Goodwill 7/10 (-3), respect 5/10
An amnesty is declared. She starts a fresh page for: ears flat, tail
lashing.

*** PEACE IN OUR HALLWAY, after 19 days ***
  hallway:  You take turns.
  radiator: You take turns.
  bowl:     You take turns.
History will call it a Concert of Equals. You are found asleep in one heap.
You may stay, to keep the peace or improve its terms, or quit.

=== Day 20: the radiator ===
The Duchess is racing for the radiator, with snow on her paws. She is
gracious, having been told that she is beautiful. The laundry basket is out:
neither can see the other's tail.
Under the Radiator Accord, she goes first today. Yield, or you break it.
Her ledger:      promises      true  false  trust
  ears aside     I'll yield       0      0    66%
  ears forward   I'll hold        0      0    66%
  ears flat      I'll push        0      0    66%
  tail low       I'll yield       3      0    77%
  tail wrapped   I'll hold        0      0    66%
  tail lashing   I'll push        0      0    66%
  tail up        I won't push     0      0    66%
  eyes away      I'll yield       0      0    66%
  eyes narrowed  I'll hold        0      0    66%
  eyes staring   I'll push        0      0    66%
  slow blink     I won't push     5      0    81%
  your word      all of these     8      0    85%
Treaties:
  hallway:  You take turns.
  radiator: You take turns.
  bowl:     You take turns.
Goodwill 7/10, respect 5/10.
Times that each has gone first: you 4, the Duchess 9.
