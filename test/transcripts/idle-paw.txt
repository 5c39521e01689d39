AFTER YOU, SAID THE CAT

The hallway is one cat wide. Every day you meet the Duchess in it. Win her
over to treaties on the hallway, the radiator and the bowl.

Set a part, such as `ears flat` or `tail low`, and read your subtitle. Then
`show` her the pose, and `yield`, `hold` or `push`. For the rest, `help`.

=== Day 8: the radiator ===
The Duchess is drifting toward the radiator for her third nap. She is
drowsy, and has a crease down one side. A coat hangs low between you:
neither can see the other's ears.
You: ears relaxed, tail relaxed, eyes relaxed, paw at the bowl
    "I am a cat, and I am here. I have no further statement at this time. I
    merely draw attention to the bowl."
       #######      #######
       ( o.o )      ( o.o )
     ~~(_m_m_)      (_===_))
The Duchess: ears hidden, tail wrapped, eyes relaxed
    "We have sat down, and it would be a pity to waste it."
She sees no signal, and has no idea what you'll do.
You: ears relaxed, tail relaxed, eyes relaxed, paw at the radiator
    "I am a cat, and I am here. I have no further statement at this time. I
    merely draw attention to the radiator."
You: ears relaxed, tail relaxed, eyes relaxed
    "I am a cat, and I am here. I have no further statement at this time."
You: ears flat, tail relaxed, eyes relaxed
    "I am a cat, and I am here. I have no further statement at this time.
    (Off the record, behind the coat: I am measuring the distance.)"
You: ears flat, tail up, eyes relaxed
    "I propose, as the Radiator Accord, that we take turns, like civilized
    predators. (Off the record, behind the coat: I am measuring the
    distance.)"
You: ears flat, tail up, eyes relaxed, paw at the bowl
    "I propose, as the Radiator Accord, that we take turns, like civilized
    predators. I merely draw attention to the bowl. (Off the record, behind
    the coat: I am measuring the distance.)"
You: ears flat, tail up, slow blink, paw at the bowl
    "I propose, as the Radiator Accord, that we take turns, like civilized
    predators. I hereby assent that we shall take turns. I merely draw
    attention to the bowl. (Off the record, behind the coat: I am measuring
    the distance.)"
     | #######      #######
     | ( u.u )      ( u.u )
      \(_m_m_)      (_m_m_)~~
The Duchess: ears hidden, tail relaxed, slow blink
    "We assent to the Radiator Accord. That was a blink, and not the
    beginning of a nap."
SIGNED: the Radiator Accord. You take turns.
Noses are touched. She feels that she has been generous enough for now.
  Goodwill 4/10 (-3), respect 4/10

=== Day 9: the bowl ===
The Duchess is flying to the bowl, having heard the can opener. She is
drowsy, and has a crease down one side.
You: ears flat, tail relaxed, eyes relaxed
    "Whoever stands between me and the bowl does so as a combatant."
You: ears flat, tail up, eyes relaxed
    "Whoever stands between me and the bowl does so as a combatant. I
    propose, as the Peace of the Bowl, that my precedence be recognized in
    perpetuity. This is, you understand, a friendly ultimatum."
You: ears flat, tail up, eyes relaxed, paw at the bowl
    "Whoever stands between me and the bowl does so as a combatant. I
    propose, as the Peace of the Bowl, that my precedence be recognized in
    perpetuity. This is, you understand, a friendly ultimatum. I merely draw
    attention to the bowl."
(You didn't show her that last pose.)
You become briefly two-dimensional. She goes first, and is gratified.
  Goodwill 6/10 (+2), respect 3/10 (-1)

=== Day 10: the hallway ===
The Duchess is on her way to be at the other end of the hallway. She is
prickly, and would like someone to ask why. A coat hangs low between you:
neither can see the other's ears.
