AFTER YOU, SAID THE CAT

The hallway is one cat wide. Every day you meet the Duchess in it. Win her
over to treaties on the hallway, the radiator and the bowl.

Set a part, such as `ears flat` or `tail low`, and read your subtitle. Then
`show` her the pose, and `yield`, `hold` or `push`. For the rest, `help`.

=== Day 7: the hallway ===
The Duchess is on her official patrol of the hallway. She is brisk, and has
a great deal of nothing to get through.
Under the Hallway Convention, she goes first today. Yield, or you break it.
You: ears flat, tail relaxed, eyes relaxed
    "I am coming through, and regret in advance whatever is in the way."
You: ears flat, tail up, eyes relaxed
    "I am coming through, and regret in advance whatever is in the way. I
    propose, as the Hallway Convention, that my precedence be recognized in
    perpetuity. This is, you understand, a friendly ultimatum."
You: ears flat, tail up, eyes relaxed, paw at the bowl
    "I am coming through, and regret in advance whatever is in the way. I
    propose, as the Grand Bargain, that the hallway shall be mine, and the
    bowl yours. This is, you understand, a friendly ultimatum."
     | =-___-=       |\_|\
     | ( o.o )      ( o.o )
      \(_m_m_)      (_===_))
The Duchess: ears forward, tail wrapped, eyes relaxed
    "We have the floor, and do not propose to yield it. You may think of us
    as a new wall."
What she thinks you'll do: yield 33%, hold 33%, push 33%.
She declines: a bargain has to give each of you something new.
You: ears flat, tail up, eyes relaxed
    "I am coming through, and regret in advance whatever is in the way. I
    propose, as the Hallway Convention, that my precedence be recognized in
    perpetuity. This is, you understand, a friendly ultimatum."
You: ears flat, tail up, eyes relaxed, paw at the radiator
    "I am coming through, and regret in advance whatever is in the way. I
    propose, as the Grand Bargain, that the hallway shall be mine, and the
    radiator yours. This is, you understand, a friendly ultimatum."
You: ears flat, tail up, slow blink, paw at the radiator
    "I am coming through, and regret in advance whatever is in the way. I
    propose, as the Grand Bargain, that the hallway shall be mine, and the
    radiator yours. This is, you understand, a friendly ultimatum. I hereby
    assent that the hallway shall be mine, and the radiator yours."
     | =-___-=       /\_/\
     | ( u.u )      ( u.u )
      \(_m_m_)      (_m_m_)~~
The Duchess: ears relaxed, tail relaxed, slow blink
    "We assent to the Grand Bargain. Have a copy left somewhere that we can
    sit on it."
SIGNED: the Grand Bargain. The hallway is yours, and the radiator hers.
Noses are touched. She feels that she has been generous enough for now.
  Goodwill 5/10 (-3), respect 4/10

*** PEACE IN OUR HALLWAY, after 7 days ***
  hallway:  You go first, in exchange for the radiator.
  radiator: She goes first, in exchange for the hallway.
  bowl:     She goes first.
History will call you a Junior Partner, with full rights to the second-best
sunbeam. You may stay, to keep the peace or improve its terms, or quit.

=== Day 8: the radiator ===
The Duchess is drifting toward the radiator for her third nap. She is
prickly, and would like someone to ask why.
Under the Grand Bargain, and in exchange for the hallway, she goes first
today. Yield, or you break it.
You honor the treaty. She goes first, and almost looks at you.
  slow blink: proved true. Her trust in it: 77% -> 80%
  Goodwill 6/10 (+1), respect 4/10

=== Day 9: the bowl ===
The Duchess is off to check that the bowl is still there. She is prickly,
and would like someone to ask why.
Under the Peace of the Bowl, she goes first today. Yield, or you break it.
You give way, as the treaty provides. She goes by at a state pace.
  slow blink: proved true. Her trust in it: 80% -> 81%
  Goodwill 7/10 (+1), respect 4/10

=== Day 10: the hallway ===
The Duchess is in hot pursuit of a moth, down the hallway. She is prickly,
and would like someone to ask why.
Under the Grand Bargain, and in exchange for the radiator, you go first
today. Hold, and she will give way.
You: ears relaxed, tail up, eyes relaxed
    "I propose, as the Hallway Convention, that we take turns, like
    civilized predators."
You: ears relaxed, tail up, slow blink
    "I propose, as the Hallway Convention, that we take turns, like
    civilized predators. I hereby assent that we shall take turns."
     |  /\_/\        /\_/\
     | ( u.u )      ( u.u )
      \(_m_m_)      (_m_m_)~~
The Duchess: ears relaxed, tail relaxed, slow blink
    "We assent to the Hallway Convention. It is not to be inferred that we
    like you."
SIGNED: the Hallway Convention. You take turns.
Noses are touched. She feels that she has been generous enough for now.
The Grand Bargain is at an end, and the radiator has no treaty.
  Goodwill 4/10 (-3), respect 4/10

=== Day 11: the radiator ===
The Duchess is racing for the radiator, with snow on her paws. She is
gracious, having been told that she is beautiful. The sun is glaring off the
mirror: neither can see the other's eyes.
