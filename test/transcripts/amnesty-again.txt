AFTER YOU, SAID THE CAT

The hallway is one cat wide. Every day you meet the Duchess in it. Win her
over to treaties on the hallway, the radiator and the bowl.

Set a part, such as `ears flat` or `tail low`, and read your subtitle. Then
`show` her the pose, and `yield`, `hold` or `push`. For the rest, `help`.

=== Day 32: the radiator ===
The Duchess is drifting toward the radiator for her third nap. She is
drowsy, and has a crease down one side.
Under the Radiator Accord, she goes first today. Yield, or you break it.
You: ears relaxed, tail relaxed, eyes staring
    "I can see the radiator through you, and mean to take that route."
        /\_/\        |\_|\
       ( O.O )      ( o.o )
     ~~(_m_m_)      (_===_))
The Duchess: ears forward, tail wrapped, eyes relaxed
    "We have sat down, and it would be a pity to waste it. We can outwait
    you, and if necessary the winter."
What she thinks you'll do: yield 16%, hold 16%, push 66%.
You honor the treaty. She goes first, and almost looks at you.
  eyes staring: A BLUFF. Her trust in it: 66% -> 50%
  slow blink: proved true. Her trust in it: 92% -> 92%
  Goodwill 5/10 (+1), respect 6/10

=== Day 33: the bowl ===
The Duchess is off to check that the bowl is still there. She is brisk, and
has a great deal of nothing to get through. The sun is glaring off the
mirror: neither can see the other's eyes.
Under the Grand Bargain, and in exchange for the hallway, she goes first
today. Yield, or you break it.
You give way, as the treaty provides. She goes by at a state pace.
  slow blink: proved true. Her trust in it: 92% -> 92%
  Goodwill 6/10 (+1), respect 6/10

=== Day 34: the hallway ===
The Duchess is in hot pursuit of a moth, down the hallway. She is brisk, and
has a great deal of nothing to get through.
Under the Grand Bargain, and in exchange for the bowl, you go first today.
Hold, and she will give way.
You: ears relaxed, tail up, eyes relaxed
    "I propose, as the Hallway Convention, that we take turns, like
    civilized predators."
You: ears relaxed, tail up, slow blink
    "I propose, as the Hallway Convention, that we take turns, like
    civilized predators. I hereby assent that we shall take turns."
     |  /\_/\        /\_/\
     | ( u.u )      ( u.u )
      \(_m_m_)      (_m_m_)~~
The Duchess: ears relaxed, tail relaxed, slow blink
    "We assent to the Hallway Convention. Have a copy left somewhere that we
    can sit on it."
SIGNED: the Hallway Convention. You take turns.
Noses are touched. She feels that she has been generous enough for now.
The Grand Bargain is at an end, and the bowl has no treaty.
  Goodwill 3/10 (-3), respect 6/10

=== Day 35: the radiator ===
The Duchess is drifting toward the radiator for her third nap. She is
prickly, and would like someone to ask why. The laundry basket is out:
neither can see the other's tail.
Under the Radiator Accord, you go first today. Hold, and she will give way.
You both give way. 'After you' is said for forty minutes, to general joy.
  Goodwill 5/10 (+2), respect 6/10

=== Day 36: the bowl ===
The Duchess is off to check that the bowl is still there. She is prickly,
and would like someone to ask why.
You give way. She goes first, drawing her whole tail across your face.
  Goodwill 7/10 (+2), respect 5/10 (-1)

=== Day 37: the hallway ===
The Duchess is on her official patrol of the hallway. She is gracious,
having been told that she is beautiful. A coat hangs low between you:
neither can see the other's ears.
Under the Hallway Convention, she goes first today. Yield, or you break it.
You give way, as the treaty provides. She goes by at a state pace.
  slow blink: proved true. Her trust in it: 92% -> 93%
  Goodwill 8/10 (+1), respect 5/10

=== Day 38: the bowl ===
The Duchess is heading for the bowl, four minutes late to eat. She is
prickly, and would like someone to ask why.
You: ears relaxed, tail up, eyes relaxed
    "I propose, as the Peace of the Bowl, that we take turns, like civilized
    predators."
You: ears relaxed, tail up, slow blink
    "I propose, as the Peace of the Bowl, that we take turns, like civilized
    predators. I hereby assent that we shall take turns."
     |  /\_/\        /\_/\
     | ( u.u )      ( u.u )
      \(_m_m_)      (_m_m_)~~
The Duchess: ears relaxed, tail relaxed, slow blink
    "We assent to the Peace of the Bowl. It is not to be inferred that we
    like you."
SIGNED: the Peace of the Bowl. You take turns.
Noses are touched. She feels that she has been generous enough for now.
  Goodwill 5/10 (-3), respect 5/10
An amnesty is declared. She starts a fresh page for: eyes staring.

*** PEACE IN OUR HALLWAY, after 38 days ***
  hallway:  You take turns.
  radiator: You take turns.
  bowl:     You take turns.
History will call it a Concert of Equals. You are found asleep in one heap.
You may stay, to keep the peace or improve its terms, or quit.

=== Day 39: the bowl ===
The Duchess is flying to the bowl, having heard the can opener. She is
prickly, and would like someone to ask why. A coat hangs low between you:
neither can see the other's ears.
Under the Peace of the Bowl, she goes first today. Yield, or you break it.
Her ledger:      promises      true  false  trust
  ears aside     I'll yield      12      0    88%
  ears forward   I'll hold        0      0    66%
  ears flat      I'll push        0      0    66%
  tail low       I'll yield      14      0    90%
  tail wrapped   I'll hold        0      0    66%
  tail lashing   I'll push        0      0    66%
  tail up        I won't push     0      0    66%
  eyes away      I'll yield       0      0    66%
  eyes narrowed  I'll hold        0      0    66%
  eyes staring   I'll push        0      0    66%
  slow blink     I won't push    23      0    93%
  your word      all of these    49      0    96%
Treaties:
  hallway:  You take turns.
  radiator: You take turns.
  bowl:     You take turns.
Goodwill 5/10, respect 5/10.
Times that each has gone first: you 8, the Duchess 19.
