AFTER YOU, SAID THE CAT

The hallway is one cat wide. Every day you meet the Duchess in it. Win her
over to treaties on the hallway, the radiator and the bowl.

Set a part, such as `ears flat` or `tail low`, and read your subtitle. Then
`show` her the pose, and `yield`, `hold` or `push`. For the rest, `help`.

=== Day 9: the bowl ===
The Duchess is flying to the bowl, having heard the can opener. She is
prickly, and would like someone to ask why.
You: ears aside, tail relaxed, eyes relaxed
    "After you. I could not enjoy a morsel until you had dined."
You: ears aside, tail up, eyes relaxed
    "After you. I could not enjoy a morsel until you had dined. I propose,
    as the Peace of the Bowl, that your precedence be recognized in
    perpetuity."
You: ears aside, tail up, eyes relaxed, paw at the hallway
    "After you. I could not enjoy a morsel until you had dined. I propose,
    as the Grand Bargain, that the hallway shall be mine, and the bowl
    yours."
You: ears aside, tail up, slow blink, paw at the hallway
    "After you. I could not enjoy a morsel until you had dined. I propose,
    as the Grand Bargain, that the hallway shall be mine, and the bowl
    yours. I hereby assent that the hallway shall be mine, and the bowl
    yours."
     | <\___/>      =-___-= |
     | ( u.u )      ( u.u ) |
      \(_m_m_)      (_m_m_)/
The Duchess: ears flat, tail up, slow blink
    "We lay before you the Peace of the Bowl, to which we have already
    assented. It provides that we shall always go first, and that you may
    watch."
She declines: she doesn't take you seriously. Those terms need respect 4,
and you have 3.
On the table: She goes first. To sign, `blink` and `show`.
You: ears flat, tail relaxed, eyes relaxed
    "Whoever stands between me and the bowl does so as a combatant."
You: ears flat, tail up, eyes relaxed
    "Whoever stands between me and the bowl does so as a combatant. I
    propose, as the Peace of the Bowl, that my precedence be recognized in
    perpetuity. This is, you understand, a friendly ultimatum."
You: ears flat, tail up, eyes relaxed, paw at the hallway
    "Whoever stands between me and the bowl does so as a combatant. I
    propose, as the Grand Bargain, that the bowl shall be mine, and the
    hallway yours. This is, you understand, a friendly ultimatum."
     | =-___-=      =-___-= |
     | ( o.o )      ( u.u ) |
      \(_m_m_)      (_m_m_)/
The Duchess: ears flat, tail up, slow blink
    "We lay before you the Peace of the Bowl, to which we have already
    assented. It provides that we shall always go first, and that you may
    watch."
She declines: she doesn't like you enough. Today those terms need goodwill
8, and you have 7.
On the table: She goes first. To sign, `blink` and `show`.
You: ears flat, tail relaxed, slow blink
    "Whoever stands between me and the bowl does so as a combatant. I hereby
    assent that you shall go first."
       =-___-=       /\_/\
       ( u.u )      ( u.u )
     ~~(_m_m_)      (_m_m_)~~
The Duchess: ears relaxed, tail relaxed, slow blink
    "We assent to the Peace of the Bowl. It is not to be inferred that we
    like you."
SIGNED: the Peace of the Bowl. She goes first.
Noses are touched. She feels that she has been generous enough for now.
  Goodwill 4/10 (-3), respect 3/10

=== Day 10: the hallway ===
The Duchess is in hot pursuit of a moth, down the hallway. She is prickly,
and would like someone to ask why.
