AFTER YOU, SAID THE CAT

The hallway is one cat wide. Every day you meet the Duchess in it. Win her
over to treaties on the hallway, the radiator and the bowl.

Set a part, such as `ears flat` or `tail low`, and read your subtitle. Then
`show` her the pose, and `yield`, `hold` or `push`. For the rest, `help`.

=== Day 7: the hallway ===
The Duchess is on her official patrol of the hallway. She is gracious,
having been told that she is beautiful.
Under the Hallway Convention, she goes first today. Yield, or you break it.
You give way, as the treaty provides. She goes by at a state pace.
  slow blink: proved true. Her trust in it: 77% -> 80%
  Goodwill 10/10 (+1), respect 8/10

=== Day 8: the radiator ===
The Duchess is racing for the radiator, with snow on her paws. She is
gracious, having been told that she is beautiful. A coat hangs low between
you: neither can see the other's ears.
Under the Radiator Accord, she goes first today. Yield, or you break it.
You honor the treaty. She goes first, and almost looks at you.
  slow blink: proved true. Her trust in it: 80% -> 81%
  Goodwill 10/10, respect 8/10

=== Day 9: the bowl ===
The Duchess is off to check that the bowl is still there. She is gracious,
having been told that she is beautiful.
Under the Peace of the Bowl, she goes first today. Yield, or you break it.
You: ears flat, tail relaxed, eyes relaxed
    "Whoever stands between me and the bowl does so as a combatant."
You: ears flat, tail up, eyes relaxed
    "Whoever stands between me and the bowl does so as a combatant. I
    propose, as the Peace of the Bowl, that my precedence be recognized in
    perpetuity. This is, you understand, a friendly ultimatum."
You: ears flat, tail up, slow blink
    "Whoever stands between me and the bowl does so as a combatant. I
    propose, as the Peace of the Bowl, that my precedence be recognized in
    perpetuity. This is, you understand, a friendly ultimatum. I hereby
    assent that I shall go first."
     | =-___-=       /\_/\
     | ( u.u )      ( u.u )
      \(_m_m_)      (_m_m_)~~
The Duchess: ears relaxed, tail relaxed, slow blink
    "We assent to the Peace of the Bowl. We had always hoped that it would
    come to this."
SIGNED: the Peace of the Bowl. You go first.
Noses are touched. She feels that she has been generous enough for now.
  Goodwill 7/10 (-3), respect 8/10

*** PEACE IN OUR HALLWAY, after 9 days ***
  hallway:  You take turns.
  radiator: You take turns.
  bowl:     You go first.
History will call you a Great Power, and the Duchess will not call you at
all. You may stay, to keep the peace or improve its terms, or quit.

=== Day 10: the hallway ===
The Duchess is on her official patrol of the hallway. She is brisk, and has
a great deal of nothing to get through. The sun is glaring off the mirror:
neither can see the other's eyes.
Under the Hallway Convention, you go first today. Hold, and she will give
way.
