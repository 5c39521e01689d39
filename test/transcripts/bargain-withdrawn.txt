AFTER YOU, SAID THE CAT

The hallway is one cat wide. Every day you meet the Duchess in it. Win her
over to treaties on the hallway, the radiator and the bowl.

Set a part, such as `ears flat` or `tail low`, and read your subtitle. Then
`show` her the pose, and `yield`, `hold` or `push`. For the rest, `help`.

=== Day 13: the hallway ===
The Duchess is on her official patrol of the hallway. She is brisk, and has
a great deal of nothing to get through.
You: ears flat, tail relaxed, eyes relaxed
    "I am coming through, and regret in advance whatever is in the way."
You: ears flat, tail up, eyes relaxed
    "I am coming through, and regret in advance whatever is in the way. I
    propose, as the Hallway Convention, that my precedence be recognized in
    perpetuity. This is, you understand, a friendly ultimatum."
You: ears flat, tail up, eyes relaxed, paw at the bowl
    "I am coming through, and regret in advance whatever is in the way. I
    propose, as the Grand Bargain, that the hallway shall be mine, and the
    bowl yours. This is, you understand, a friendly ultimatum."
     | =-___-=       /\_/\
     | ( o.o )      ( u.u )
      \(_m_m_)      (_m_m_)~~
The Duchess: ears relaxed, tail relaxed, slow blink
    "We assent to the Grand Bargain. Have a copy left somewhere that we can
    sit on it."
On the table: The hallway is yours, and the bowl hers. To sign, `blink` and
`show`.
You: ears relaxed, tail relaxed, eyes relaxed
    "I am a cat, and I am here. I have no further statement at this time."
        /\_/\       <\___/>
       ( o.o )      ( o.o )
     ~~(_m_m_)      (_m_m_)___
The Duchess: ears aside, tail low, eyes relaxed
    "Proceed. We can spare you four seconds. We had in any case forgotten
    where we were going."
She sees no signal, and has no idea what you'll do.
The Grand Bargain is off the table.
You: ears aside, tail relaxed, eyes relaxed
    "After you. I insist, and shall be wounded if you refuse."
You: ears aside, tail up, eyes relaxed
    "After you. I insist, and shall be wounded if you refuse. I propose, as
    the Hallway Convention, that your precedence be recognized in
    perpetuity."
You: ears aside, tail up, eyes relaxed, paw at the radiator
    "After you. I insist, and shall be wounded if you refuse. I propose, as
    the Grand Bargain, that the radiator shall be mine, and the hallway
    yours."
     | <\___/>       /\_/\
     | ( o.o )      ( u.u )
      \(_m_m_)      (_m_m_)~~
The Duchess: ears relaxed, tail relaxed, slow blink
    "We assent to the Grand Bargain. Have a copy left somewhere that we can
    sit on it."
On the table: The radiator is yours, and the hallway hers. To sign, `blink`
and `show`.
