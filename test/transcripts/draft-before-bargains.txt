AFTER YOU, SAID THE CAT

The hallway is one cat wide. Every day you meet the Duchess in it. Win her
over to treaties on the hallway, the radiator and the bowl.

Set a part, such as `ears flat` or `tail low`, and read your subtitle. Then
`show` her the pose, and `yield`, `hold` or `push`. For the rest, `help`.

=== Day 7: the hallway ===
The Duchess is in hot pursuit of a moth, down the hallway. She is prickly,
and would like someone to ask why.
You: ears flat, tail relaxed, eyes relaxed
    "I am coming through, and regret in advance whatever is in the way."
Today she has already seen: ears flat, tail up.
On the table: You go first. To sign, `blink` and `show`.
You: ears flat, tail relaxed, slow blink
    "I am coming through, and regret in advance whatever is in the way. I
    hereby assent that I shall go first."
       =-___-=       /\_/\
       ( u.u )      ( u.u )
     ~~(_m_m_)      (_m_m_)~~
The Duchess: ears relaxed, tail relaxed, slow blink
    "We assent to the Hallway Convention. It is not to be inferred that we
    like you."
SIGNED: the Hallway Convention. You go first.
Noses are touched. She feels that she has been generous enough for now.
  Goodwill 5/10 (-3), respect 8/10

=== Day 8: the radiator ===
The Duchess is drifting toward the radiator for her third nap. She is
prickly, and would like someone to ask why.
Her ledger:      promises      true  false  trust
  ears aside     I'll yield       0      0    66%
  ears forward   I'll hold        0      0    66%
  ears flat      I'll push        0      0    66%
  tail low       I'll yield       0      0    66%
  tail wrapped   I'll hold        0      0    66%
  tail lashing   I'll push        0      0    66%
  tail up        I won't push     0      0    66%
  eyes away      I'll yield       0      0    66%
  eyes narrowed  I'll hold        0      0    66%
  eyes staring   I'll push        0      0    66%
  slow blink     I won't push     3      0    77%
  your word      all of these     3      0    77%
Treaties:
  hallway:  You go first.
  radiator: No treaty.
  bowl:     No treaty.
Goodwill 5/10, respect 8/10.
Times that each has gone first: you 2, the Duchess 3.
