AFTER YOU, SAID THE CAT

The hallway is one cat wide. Every day you meet the Duchess in it. Win her
over to treaties on the hallway, the radiator and the bowl.

Set a part, such as `ears flat` or `tail low`, and read your subtitle. Then
`show` her the pose, and `yield`, `hold` or `push`. For the rest, `help`.

=== Day 7: the hallway ===
The Duchess is on her official patrol of the hallway. She is brisk, and has
a great deal of nothing to get through.
You: ears aside, tail relaxed, eyes relaxed
    "After you. I insist, and shall be wounded if you refuse."
You: ears aside, tail up, eyes relaxed
    "After you. I insist, and shall be wounded if you refuse. I propose, as
    the Hallway Convention, that your precedence be recognized in
    perpetuity."
You: ears aside, tail up, eyes relaxed, paw at the bowl
    "After you. I insist, and shall be wounded if you refuse. I propose, as
    the Grand Bargain, that the bowl shall be mine, and the hallway yours."
     | <\___/>       |\_|\  |
     | ( o.o )      ( u.u ) |
      \(_m_m_)      (_m_m_)/
The Duchess: ears forward, tail up, slow blink
    "We lay before you the Hallway Convention, to which we have already
    assented. It provides that you and we shall take turns, beginning,
    naturally, with us."
She declines: she remembers your bluffs. Your word is at 66%, and a bargain
needs it above 66%.
On the table: You take turns. To sign, `blink` and `show`.
You become briefly two-dimensional. She goes first, and is gratified.
  ears aside: proved true. Her trust in it: 66% -> 71%
  tail up: proved true. Her trust in it: 66% -> 71%
  Goodwill 9/10 (+2), respect 4/10 (-1)

=== Day 8: the radiator ===
The Duchess is drifting toward the radiator for her third nap. She is brisk,
and has a great deal of nothing to get through.
You: ears aside, tail relaxed, eyes relaxed
    "After you. I have lately come to find the cold bracing."
You: ears aside, tail up, eyes relaxed
    "After you. I have lately come to find the cold bracing. I propose, as
    the Radiator Accord, that your precedence be recognized in perpetuity."
You: ears aside, tail up, eyes relaxed, paw at the bowl
    "After you. I have lately come to find the cold bracing. I propose, as
    the Grand Bargain, that the bowl shall be mine, and the radiator yours."
You: ears aside, tail up, slow blink, paw at the bowl
    "After you. I have lately come to find the cold bracing. I propose, as
    the Grand Bargain, that the bowl shall be mine, and the radiator yours.
    I hereby assent that the bowl shall be mine, and the radiator yours."
     | <\___/>       /\_/\
     | ( u.u )      ( u.u )
      \(_m_m_)      (_m_m_)~~
The Duchess: ears relaxed, tail relaxed, slow blink
    "We assent to the Grand Bargain. Have a copy left somewhere that we can
    sit on it."
SIGNED: the Grand Bargain. The bowl is yours, and the radiator hers.
Noses are touched. She feels that she has been generous enough for now.
  Goodwill 6/10 (-3), respect 4/10

=== Day 9: the bowl ===
The Duchess is heading for the bowl, four minutes late to eat. She is brisk,
and has a great deal of nothing to get through.
Under the Grand Bargain, and in exchange for the radiator, you go first
today. Hold, and she will give way.
She gives way, as the treaty provides. You go first, slowly.
  Goodwill 6/10, respect 4/10

=== Day 10: the hallway ===
The Duchess is on her official patrol of the hallway. She is brisk, and has
a great deal of nothing to get through. A coat hangs low between you:
neither can see the other's ears.
