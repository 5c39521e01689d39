AFTER YOU, SAID THE CAT

The hallway is one cat wide. Every day you meet the Duchess in it. Win her
over to treaties on the hallway, the radiator and the bowl.

Set a part, such as `ears flat` or `tail low`, and read your subtitle. Then
`show` her the pose, and `yield`, `hold` or `push`. For the rest, `help`.

=== Day 121: the hallway ===
The Duchess is on her official patrol of the hallway. She is brisk, and has
a great deal of nothing to get through.
You: ears aside, tail relaxed, eyes relaxed
    "After you. I insist, and shall be wounded if you refuse."
You: ears aside, tail up, eyes relaxed
    "After you. I insist, and shall be wounded if you refuse. I propose, as
    the Hallway Convention, that your precedence be recognized in
    perpetuity."
You: ears aside, tail up, slow blink
    "After you. I insist, and shall be wounded if you refuse. I propose, as
    the Hallway Convention, that your precedence be recognized in
    perpetuity. I hereby assent that you shall go first."
     | <\___/>       |\_|\
     | ( u.u )      ( o.o )
      \(_m_m_)      (_===_))
The Duchess: ears forward, tail wrapped, eyes relaxed
    "We have the floor, and do not propose to yield it. You may think of us
    as a new wall."
What she thinks you'll do: yield 78%, hold 19%, push 2%.
She declines: she doesn't yet trust your slow blink. It's at 66%, and has to
be above 66%. Blink, and then don't push.
You become briefly two-dimensional. She goes first, and is gratified.
  ears aside: proved true. Her trust in it: 66% -> 71%
  tail up: proved true. Her trust in it: 66% -> 71%
  slow blink: proved true. Her trust in it: 66% -> 67%
  Goodwill 10/10, respect 4/10 (-1)

=== Day 122: the radiator ===
The Duchess is racing for the radiator, with snow on her paws. She is
prickly, and would like someone to ask why.
Her ledger:      promises      true  false  trust
  ears aside     I'll yield       1      0    71%
  ears forward   I'll hold        0      0    66%
  ears flat      I'll push        0      0    66%
  tail low       I'll yield       0      0    66%
  tail wrapped   I'll hold        0      0    66%
  tail lashing   I'll push        0      0    66%
  tail up        I won't push     1      0    71%
  eyes away      I'll yield       0      0    66%
  eyes narrowed  I'll hold        0      0    66%
  eyes staring   I'll push        0      0    66%
  slow blink     I won't push    85     21    67%
  your word      all of these    87     21    67%
Treaties:
  hallway:  No treaty.
  radiator: No treaty.
  bowl:     No treaty.
Goodwill 10/10, respect 4/10.
Times that each has gone first: you 24, the Duchess 91.
You: ears aside, tail relaxed, eyes relaxed
    "After you. I have lately come to find the cold bracing."
You: ears aside, tail up, eyes relaxed
    "After you. I have lately come to find the cold bracing. I propose, as
    the Radiator Accord, that your precedence be recognized in perpetuity."
You: ears aside, tail up, slow blink
    "After you. I have lately come to find the cold bracing. I propose, as
    the Radiator Accord, that your precedence be recognized in perpetuity. I
    hereby assent that you shall go first."
     | <\___/>       /\_/\
     | ( u.u )      ( u.u )
      \(_m_m_)      (_m_m_)~~
The Duchess: ears relaxed, tail relaxed, slow blink
    "We assent to the Radiator Accord. It is not to be inferred that we like
    you."
SIGNED: the Radiator Accord. She goes first.
Noses are touched. She feels that she has been generous enough for now.
  Goodwill 7/10 (-3), respect 4/10

=== Day 123: the bowl ===
The Duchess is heading for the bowl, four minutes late to eat. She is
drowsy, and has a crease down one side. The sun is glaring off the mirror:
neither can see the other's eyes.
