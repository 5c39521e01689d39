AFTER YOU, SAID THE CAT

The hallway is one cat wide. Every day you meet the Duchess in it. Win her
over to treaties on the hallway, the radiator and the bowl.

Set a part, such as `ears flat` or `tail low`, and read your subtitle. Then
`show` her the pose, and `yield`, `hold` or `push`. For the rest, `help`.

=== Day 13: the hallway ===
The Duchess is on her official patrol of the hallway. She is brisk, and has
a great deal of nothing to get through.
You: ears flat, tail relaxed, eyes relaxed
    "I am coming through, and regret in advance whatever is in the way."
You: ears flat, tail up, eyes relaxed
    "I am coming through, and regret in advance whatever is in the way. I
    propose, as the Hallway Convention, that my precedence be recognized in
    perpetuity. This is, you understand, a friendly ultimatum."
You: ears flat, tail up, eyes relaxed, paw at the bowl
    "I am coming through, and regret in advance whatever is in the way. I
    propose, as the Grand Bargain, that the hallway shall be mine, and the
    bowl yours. This is, you understand, a friendly ultimatum."
     | =-___-=       /\_/\
     | ( o.o )      ( u.u )
      \(_m_m_)      (_m_m_)~~
The Duchess: ears relaxed, tail relaxed, slow blink
    "We assent to the Grand Bargain. Have a copy left somewhere that we can
    sit on it."
On the table: The hallway is yours, and the bowl hers. To sign, `blink` and
`show`.
You: ears flat, tail up, eyes relaxed
    "I am coming through, and regret in advance whatever is in the way. I
    propose, as the Hallway Convention, that my precedence be recognized in
    perpetuity. This is, you understand, a friendly ultimatum."
You: ears flat, tail up, slow blink
    "I am coming through, and regret in advance whatever is in the way. I
    propose, as the Hallway Convention, that my precedence be recognized in
    perpetuity. This is, you understand, a friendly ultimatum. I mean you no
    harm, apart from the harm described above."
     | =-___-=       |\_|\  |
     | ( u.u )      ( u.u ) |
      \(_m_m_)      (_m_m_)/
The Duchess: ears forward, tail up, slow blink
    "We lay before you the Hallway Convention, to which we have already
    assented. It provides that you and we shall take turns, beginning,
    naturally, with us."
The Grand Bargain is off the table.
She declines: she doesn't like you enough. Today those terms need goodwill
7, and you have 6.
On the table: You take turns. To sign, `blink` and `show`.
You: ears flat, tail up, eyes relaxed
    "I am coming through, and regret in advance whatever is in the way. I
    propose, as the Hallway Convention, that my precedence be recognized in
    perpetuity. This is, you understand, a friendly ultimatum."
You: ears flat, tail up, eyes relaxed, paw at the bowl
    "I am coming through, and regret in advance whatever is in the way. I
    propose, as the Grand Bargain, that the hallway shall be mine, and the
    bowl yours. This is, you understand, a friendly ultimatum."
     | =-___-=       /\_/\
     | ( o.o )      ( u.u )
      \(_m_m_)      (_m_m_)~~
The Duchess: ears relaxed, tail relaxed, slow blink
    "We assent to the Grand Bargain. Have a copy left somewhere that we can
    sit on it."
On the table: The hallway is yours, and the bowl hers. To sign, `blink` and
`show`.
You: ears relaxed, tail relaxed, eyes relaxed
    "I am a cat, and I am here. I have no further statement at this time."
You: ears relaxed, tail up, eyes relaxed
    "I propose, as the Hallway Convention, that we take turns, like
    civilized predators."
You: ears relaxed, tail up, slow blink
    "I propose, as the Hallway Convention, that we take turns, like
    civilized predators. I mean you no harm."
     |  /\_/\        /\_/\
     | ( u.u )      ( u.u )
      \(_m_m_)      (_m_m_)~~
The Duchess: ears relaxed, tail relaxed, slow blink
    "We assent to the Hallway Convention. Have a copy left somewhere that we
    can sit on it."
The Grand Bargain is off the table.
On the table: You take turns. To sign, `blink` and `show`.
You both hold. An hour later a human steps over the entire conference.
  ears flat: A BLUFF. Her trust in it: 66% -> 50%
  tail up: proved true. Her trust in it: 66% -> 71%
  slow blink: proved true. Her trust in it: 80% -> 81%
  Goodwill 6/10, respect 6/10 (+1)

=== Day 14: the radiator ===
The Duchess is racing for the radiator, with snow on her paws. She is
gracious, having been told that she is beautiful. The sun is glaring off the
mirror: neither can see the other's eyes.
