AFTER YOU, SAID THE CAT

The hallway is one cat wide. Every day you meet the Duchess in it. Win her
over to treaties on the hallway, the radiator and the bowl.

Set a part, such as `ears flat` or `tail low`, and read your subtitle. Then
`show` her the pose, and `yield`, `hold` or `push`. For the rest, `help`.

=== Day 12: the bowl ===
The Duchess is flying to the bowl, having heard the can opener. She is
prickly, and would like someone to ask why. The sun is glaring off the
mirror: neither can see the other's eyes.
Under the Peace of the Bowl, she goes first today. Yield, or you break it.
You honor the treaty. She goes first, and almost looks at you.
  slow blink: proved true. Her trust in it: 85% -> 86%
  Goodwill 6/10 (+1), respect 4/10

=== Day 13: the hallway ===
The Duchess is in hot pursuit of a moth, down the hallway. She is gracious,
having been told that she is beautiful.
Under the Hallway Convention, she goes first today. Yield, or you break it.
You: ears relaxed, tail up, eyes relaxed
    "I propose, as the Hallway Convention, that we take turns, like
    civilized predators."
You: ears relaxed, tail up, slow blink
    "I propose, as the Hallway Convention, that we take turns, like
    civilized predators. I hereby assent that we shall take turns."
     |  /\_/\        /\_/\
     | ( u.u )      ( u.u )
      \(_m_m_)      (_m_m_)~~
The Duchess: ears relaxed, tail relaxed, slow blink
    "We assent to the Hallway Convention. We had always hoped that it would
    come to this."
SIGNED: the Hallway Convention. You take turns.
Noses are touched. She feels that she has been generous enough for now.
  Goodwill 3/10 (-3), respect 4/10

*** PEACE IN OUR HALLWAY, after 13 days ***
  hallway:  You take turns.
  radiator: She goes first.
  bowl:     She goes first.
History will call you a Junior Partner, with full rights to the second-best
sunbeam. You may stay, to keep the peace or improve its terms, or quit.

=== Day 14: the radiator ===
The Duchess is racing for the radiator, with snow on her paws. She is
gracious, having been told that she is beautiful. The sun is glaring off the
mirror: neither can see the other's eyes.
Under the Radiator Accord, she goes first today. Yield, or you break it.
