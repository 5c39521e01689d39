AFTER YOU, SAID THE CAT

The hallway is one cat wide. Every day you meet the Duchess in it. Win her
over to treaties on the hallway, the radiator and the bowl.

Set a part, such as `ears flat` or `tail low`, and read your subtitle. Then
`show` her the pose, and `yield`, `hold` or `push`. For the rest, `help`.

=== Day 1: the hallway ===
The Duchess is on her official patrol of the hallway. She is brisk, and has
a great deal of nothing to get through.
You: ears relaxed, tail relaxed, slow blink
    "I mean you no harm."
        /\_/\        |\_|\
       ( u.u )      ( o.o )
     ~~(_m_m_)      (_===_))
The Duchess: ears forward, tail wrapped, eyes relaxed
    "We have the floor, and do not propose to yield it. You may think of us
    as a new wall."
What she thinks you'll do: yield 44%, hold 44%, push 11%.
You become briefly two-dimensional. She goes first, and is gratified.
  slow blink: proved true. Her trust in it: 66% -> 71%
  Goodwill 5/10 (+2), respect 1/10 (-1)

=== Day 2: the radiator ===
The Duchess is bound for the radiator, having felt a chill. She is gracious,
having been told that she is beautiful. The laundry basket is out: neither
can see the other's tail.
You: ears relaxed, tail relaxed, slow blink
    "I mean you no harm."
    ### /\_/\       <\___/>###
    ###( u.u )      ( o.o )###
    ###(_m_m_)      (_m_m_)###
The Duchess: ears aside, tail hidden, eyes relaxed
    "After you, dear colleague. It would give us such pleasure."
What she thinks you'll do: yield 45%, hold 45%, push 9%.
You both give way, until each has backed into a different room. A triumph.
  slow blink: proved true. Her trust in it: 71% -> 75%
  Goodwill 7/10 (+2), respect 1/10

=== Day 3: the bowl ===
The Duchess is off to check that the bowl is still there. She is gracious,
having been told that she is beautiful.
You hold. She discovers an urgent need to wash, and you stroll by.
  Goodwill 7/10, respect 3/10 (+2)

=== Day 4: the hallway ===
The Duchess is on her official patrol of the hallway. She is gracious,
having been told that she is beautiful. The sun is glaring off the mirror:
neither can see the other's eyes.
You hold. She withdraws to admire the baseboard, and you go first.
  Goodwill 7/10, respect 5/10 (+2)

=== Day 5: the radiator ===
The Duchess is racing for the radiator, with snow on her paws. She is
gracious, having been told that she is beautiful.
You: ears aside, tail relaxed, eyes relaxed
    "After you. I have lately come to find the cold bracing."
You: ears aside, tail up, eyes relaxed
    "After you. I have lately come to find the cold bracing. I propose, as
    the Radiator Accord, that your precedence be recognized in perpetuity."
You: ears aside, tail up, eyes relaxed, paw at the bowl
    "After you. I have lately come to find the cold bracing. I propose, as
    the Grand Bargain, that the bowl shall be mine, and the radiator yours."
     | <\___/>       /\_/\
     | ( o.o )      ( u.u )
      \(_m_m_)      (_m_m_)~~
The Duchess: ears relaxed, tail relaxed, slow blink
    "We assent to the Grand Bargain. We had always hoped that it would come
    to this."
On the table: The bowl is yours, and the radiator hers. To sign, `blink` and
`show`.
You: ears aside, tail up, eyes relaxed
    "After you. I have lately come to find the cold bracing. I propose, as
    the Radiator Accord, that your precedence be recognized in perpetuity."
You: ears aside, tail up, slow blink
    "After you. I have lately come to find the cold bracing. I propose, as
    the Radiator Accord, that your precedence be recognized in perpetuity. I
    mean you no harm."
     | <\___/>       /\_/\
     | ( u.u )      ( u.u )
      \(_m_m_)      (_m_m_)~~
The Duchess: ears relaxed, tail relaxed, slow blink
    "We assent to the Radiator Accord. We had always hoped that it would
    come to this."
The Grand Bargain is off the table.
On the table: She goes first. To sign, `blink` and `show`.
You: ears aside, tail up, eyes relaxed
    "After you. I have lately come to find the cold bracing. I propose, as
    the Radiator Accord, that your precedence be recognized in perpetuity."
You: ears aside, tail up, eyes relaxed, paw at the bowl
    "After you. I have lately come to find the cold bracing. I propose, as
    the Grand Bargain, that the bowl shall be mine, and the radiator yours."
You: ears aside, tail up, slow blink, paw at the bowl
    "After you. I have lately come to find the cold bracing. I propose, as
    the Grand Bargain, that the bowl shall be mine, and the radiator yours.
    I hereby assent that the bowl shall be mine, and the radiator yours."
     | <\___/>       /\_/\
     | ( u.u )      ( u.u )
      \(_m_m_)      (_m_m_)~~
The Duchess: ears relaxed, tail relaxed, slow blink
    "We assent to the Grand Bargain. We had always hoped that it would come
    to this."
SIGNED: the Grand Bargain. The bowl is yours, and the radiator hers.
Noses are touched. She feels that she has been generous enough for now.
  Goodwill 4/10 (-3), respect 5/10

=== Day 6: the hallway ===
The Duchess is in hot pursuit of a moth, down the hallway. She is brisk, and
has a great deal of nothing to get through. The sun is glaring off the
mirror: neither can see the other's eyes.
