AFTER YOU, SAID THE CAT

The hallway is one cat wide. Every day you meet the Duchess in it. Win her
over to treaties on the hallway, the radiator and the bowl.

Set a part, such as `ears flat` or `tail low`, and read your subtitle. Then
`show` her the pose, and `yield`, `hold` or `push`. For the rest, `help`.

=== Day 24: the bowl ===
The Duchess is heading for the bowl, four minutes late to eat. She is
gracious, having been told that she is beautiful.
You: ears flat, tail relaxed, eyes relaxed
    "Whoever stands between me and the bowl does so as a combatant."
You: ears flat, tail up, eyes relaxed
    "Whoever stands between me and the bowl does so as a combatant. I
    propose, as the Peace of the Bowl, that my precedence be recognized in
    perpetuity. This is, you understand, a friendly ultimatum."
You: ears flat, tail up, slow blink
    "Whoever stands between me and the bowl does so as a combatant. I
    propose, as the Peace of the Bowl, that my precedence be recognized in
    perpetuity. This is, you understand, a friendly ultimatum. I hereby
    assent that I shall go first."
     | =-___-=       /\_/\
     | ( u.u )      ( u.u )
      \(_m_m_)      (_m_m_)~~
The Duchess: ears relaxed, tail relaxed, slow blink
    "We assent to the Peace of the Bowl. We had always hoped that it would
    come to this."
SIGNED: the Peace of the Bowl. You go first.
Noses are touched. She feels that she has been generous enough for now.
  Goodwill 6/10 (-3), respect 8/10

*** PEACE IN OUR HALLWAY, after 24 days ***
  hallway:  You go first.
  radiator: You go first.
  bowl:     You go first.
History will call you the Sun Cat. The Duchess will call it her own idea.
You may stay, to keep the peace, or quit.

=== Day 25: the hallway ===
The Duchess is on her way to be at the other end of the hallway. She is
gracious, having been told that she is beautiful. A coat hangs low between
you: neither can see the other's ears.
Under the Hallway Convention, you go first today. Hold, and she will give
way.
