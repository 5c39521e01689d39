AFTER YOU, SAID THE CAT

The hallway is one cat wide. Every day you meet the Duchess in it. Win her
over to treaties on the hallway, the radiator and the bowl.

Set a part, such as `ears flat` or `tail low`, and read your subtitle. Then
`show` her the pose, and `yield`, `hold` or `push`. For the rest, `help`.

=== Day 13: the hallway ===
The Duchess is on her official patrol of the hallway. She is brisk, and has
a great deal of nothing to get through.
You: ears aside, tail relaxed, eyes relaxed
    "After you. I insist, and shall be wounded if you refuse."
Today she has already seen: ears flat, tail up, ears aside.
On the table: The radiator is yours, and the hallway hers. To sign, `blink`
and `show`.
You: ears aside, tail up, eyes relaxed
    "After you. I insist, and shall be wounded if you refuse. I propose, as
    the Hallway Convention, that your precedence be recognized in
    perpetuity."
You: ears aside, tail up, slow blink
    "After you. I insist, and shall be wounded if you refuse. I propose, as
    the Hallway Convention, that your precedence be recognized in
    perpetuity. I mean you no harm."
     | <\___/>       /\_/\
     | ( u.u )      ( u.u )
      \(_m_m_)      (_m_m_)~~
The Duchess: ears relaxed, tail relaxed, slow blink
    "We assent to the Hallway Convention. Have a copy left somewhere that we
    can sit on it."
The Grand Bargain is off the table.
On the table: She goes first. To sign, `blink` and `show`.
You: ears aside, tail relaxed, slow blink
    "After you. I insist, and shall be wounded if you refuse. I hereby
    assent that you shall go first."
       <\___/>       /\_/\
       ( u.u )      ( u.u )
     ~~(_m_m_)      (_m_m_)~~
The Duchess: ears relaxed, tail relaxed, slow blink
    "We assent to the Hallway Convention. Have a copy left somewhere that we
    can sit on it."
SIGNED: the Hallway Convention. She goes first.
Noses are touched. She feels that she has been generous enough for now.
  Goodwill 3/10 (-3), respect 5/10

=== Day 14: the radiator ===
The Duchess is racing for the radiator, with snow on her paws. She is
gracious, having been told that she is beautiful. The sun is glaring off the
mirror: neither can see the other's eyes.
