AFTER YOU, SAID THE CAT

The hallway is one cat wide. Every day you meet the Duchess in it. Win her
over to treaties on the hallway, the radiator and the bowl.

Set a part, such as `ears flat` or `tail low`, and read your subtitle. Then
`show` her the pose, and `yield`, `hold` or `push`. For the rest, `help`.

=== Day 7: the hallway ===
The Duchess is on her official patrol of the hallway. She is brisk, and has
a great deal of nothing to get through.
You: ears flat, tail relaxed, eyes relaxed
    "I am coming through, and regret in advance whatever is in the way."
You: ears flat, tail relaxed, eyes relaxed, paw at the bowl
    "I am coming through, and regret in advance whatever is in the way. I
    merely draw attention to the bowl."
You: ears flat, tail up, eyes relaxed, paw at the bowl
    "I am coming through, and regret in advance whatever is in the way. I
    propose, as the Grand Bargain, that the hallway shall be mine, and the
    bowl yours. This is, you understand, a friendly ultimatum."
     | =-___-=       /\_/\
     | ( o.o )      ( u.u )
      \(_m_m_)      (_m_m_)~~
The Duchess: ears relaxed, tail relaxed, slow blink
    "We assent to the Grand Bargain. Have a copy left somewhere that we can
    sit on it."
On the table: The hallway is yours, and the bowl hers. To sign, `blink` and
`show`.
