AFTER YOU, SAID THE CAT

The hallway is one cat wide. Every day you meet the Duchess in it. Win her
over to treaties on the hallway, the radiator and the bowl.

Set a part, such as `ears flat` or `tail low`, and read your subtitle. Then
`show` her the pose, and `yield`, `hold` or `push`. For the rest, `help`.

=== Day 7: the hallway ===
The Duchess is on her official patrol of the hallway. She is brisk, and has
a great deal of nothing to get through.
You: ears flat, tail relaxed, eyes relaxed
    "I am coming through, and regret in advance whatever is in the way."
Today she has already seen: ears flat, tail up.
On the table: The hallway is yours, and the bowl hers. To sign, `blink` and
`show`.
You: ears flat, tail relaxed, slow blink
    "I am coming through, and regret in advance whatever is in the way. I
    hereby assent that the hallway shall be mine, and the bowl yours."
       =-___-=       /\_/\
       ( u.u )      ( u.u )
     ~~(_m_m_)      (_m_m_)~~
The Duchess: ears relaxed, tail relaxed, slow blink
    "We assent to the Grand Bargain. Have a copy left somewhere that we can
    sit on it."
SIGNED: the Grand Bargain. The hallway is yours, and the bowl hers.
Noses are touched. She feels that she has been generous enough for now.
  Goodwill 0/10 (-3), respect 4/10

=== Day 8: the radiator ===
The Duchess is drifting toward the radiator for her third nap. She is
prickly, and would like someone to ask why.
Her ledger:      promises      true  false  trust
  ears aside     I'll yield       0      0    66%
  ears forward   I'll hold        0      0    66%
  ears flat      I'll push        0      0    66%
  tail low       I'll yield       0      0    66%
  tail wrapped   I'll hold        0      0    66%
  tail lashing   I'll push        0      0    66%
  tail up        I won't push     0      0    66%
  eyes away      I'll yield       0      0    66%
  eyes narrowed  I'll hold        0      0    66%
  eyes staring   I'll push        0      0    66%
  slow blink     I won't push     3      0    77%
  your word      all of these     3      0    77%
Treaties:
  hallway:  You go first, in exchange for the bowl.
  radiator: No treaty.
  bowl:     She goes first, in exchange for the hallway.
Goodwill 0/10, respect 4/10.
Times that each has gone first: you 2, the Duchess 3.
You give way. She goes first, drawing her whole tail across your face.
  Goodwill 2/10 (+2), respect 3/10 (-1)

=== Day 9: the bowl ===
The Duchess is off to check that the bowl is still there. She is prickly,
and would like someone to ask why.
Under the Grand Bargain, and in exchange for the hallway, she goes first
today. Yield, or you break it.
