AFTER YOU, SAID THE CAT

The hallway is one cat wide. Every day you meet the Duchess in it. Win her
over to treaties on the hallway, the radiator and the bowl.

Set a part, such as `ears flat` or `tail low`, and read your subtitle. Then
`show` her the pose, and `yield`, `hold` or `push`. For the rest, `help`.

=== Day 19: the hallway ===
The Duchess is on her official patrol of the hallway. She is drowsy, and has
a crease down one side.
You: ears relaxed, tail relaxed, slow blink
    "I mean you no harm."
        /\_/\        |\_|\  |
       ( u.u )      ( u.u ) |
     ~~(_m_m_)      (_m_m_)/
The Duchess: ears forward, tail up, slow blink
    "We lay before you the Hallway Convention, to which we have already
    assented. It provides that you and we shall take turns, beginning,
    naturally, with us."
On the table: You take turns. To sign, `blink` and `show`.
You: ears relaxed, tail relaxed, slow blink
    "I hereby assent that we shall take turns."
        /\_/\        /\_/\
       ( u.u )      ( u.u )
     ~~(_m_m_)      (_m_m_)~~
The Duchess: ears relaxed, tail relaxed, slow blink
    "We assent to the Hallway Convention. That was a blink, and not the
    beginning of a nap."
SIGNED: the Hallway Convention. You take turns.
Noses are touched. She feels that she has been generous enough for now.
  Goodwill 5/10 (-3), respect 4/10

*** PEACE IN OUR HALLWAY, after 19 days ***
  hallway:  You take turns.
  radiator: She goes first.
  bowl:     You take turns.
History will call you a Junior Partner, with full rights to the second-best
sunbeam. You may stay, to keep the peace or improve its terms, or quit.

=== Day 20: the radiator ===
The Duchess is racing for the radiator, with snow on her paws. She is
gracious, having been told that she is beautiful. The laundry basket is out:
neither can see the other's tail.
Under the Radiator Accord, she goes first today. Yield, or you break it.
