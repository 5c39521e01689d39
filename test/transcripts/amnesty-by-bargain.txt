AFTER YOU, SAID THE CAT

The hallway is one cat wide. Every day you meet the Duchess in it. Win her
over to treaties on the hallway, the radiator and the bowl.

Set a part, such as `ears flat` or `tail low`, and read your subtitle. Then
`show` her the pose, and `yield`, `hold` or `push`. For the rest, `help`.

=== Day 31: the hallway ===
The Duchess is on her official patrol of the hallway. She is brisk, and has
a great deal of nothing to get through.
You: ears flat, tail relaxed, eyes relaxed
    "I am coming through, and regret in advance whatever is in the way."
You: ears flat, tail up, eyes relaxed
    "I am coming through, and regret in advance whatever is in the way. I
    propose, as the Hallway Convention, that my precedence be recognized in
    perpetuity. This is, you understand, a friendly ultimatum."
You: ears flat, tail up, eyes relaxed, paw at the bowl
    "I am coming through, and regret in advance whatever is in the way. I
    propose, as the Grand Bargain, that the hallway shall be mine, and the
    bowl yours. This is, you understand, a friendly ultimatum."
You: ears flat, tail up, slow blink, paw at the bowl
    "I am coming through, and regret in advance whatever is in the way. I
    propose, as the Grand Bargain, that the hallway shall be mine, and the
    bowl yours. This is, you understand, a friendly ultimatum. I hereby
    assent that the hallway shall be mine, and the bowl yours."
     | =-___-=       /\_/\
     | ( u.u )      ( u.u )
      \(_m_m_)      (_m_m_)~~
The Duchess: ears relaxed, tail relaxed, slow blink
    "We assent to the Grand Bargain. Have a copy left somewhere that we can
    sit on it."
SIGNED: the Grand Bargain. The hallway is yours, and the bowl hers.
Noses are touched. She feels that she has been generous enough for now.
  Goodwill 4/10 (-3), respect 6/10
An amnesty is declared. She starts a fresh page for: ears forward, ears
flat, tail wrapped, tail up, eyes narrowed.

*** PEACE IN OUR HALLWAY, after 31 days ***
  hallway:  You go first, in exchange for the bowl.
  radiator: You take turns.
  bowl:     She goes first, in exchange for the hallway.
History will call it a Concert of Equals. You are found asleep in one heap.
You may stay, to keep the peace or improve its terms, or quit.

=== Day 32: the radiator ===
The Duchess is drifting toward the radiator for her third nap. She is
drowsy, and has a crease down one side.
Under the Radiator Accord, she goes first today. Yield, or you break it.
Her ledger:      promises      true  false  trust
  ears aside     I'll yield      12      0    88%
  ears forward   I'll hold        0      0    66%
  ears flat      I'll push        0      0    66%
  tail low       I'll yield      14      0    90%
  tail wrapped   I'll hold        0      0    66%
  tail lashing   I'll push        0      0    66%
  tail up        I won't push     0      0    66%
  eyes away      I'll yield       0      0    66%
  eyes narrowed  I'll hold        0      0    66%
  eyes staring   I'll push        0      0    66%
  slow blink     I won't push    20      0    92%
  your word      all of these    46      0    96%
Treaties:
  hallway:  You go first, in exchange for the bowl.
  radiator: You take turns.
  bowl:     She goes first, in exchange for the hallway.
Goodwill 4/10, respect 6/10.
Times that each has gone first: you 8, the Duchess 15.
