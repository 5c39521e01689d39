AFTER YOU, SAID THE CAT

The hallway is one cat wide. Every day you meet the Duchess in it. Win her
over to treaties on the hallway, the radiator and the bowl.

Set a part, such as `ears flat` or `tail low`, and read your subtitle. Then
`show` her the pose, and `yield`, `hold` or `push`. For the rest, `help`.

=== Day 1: the hallway ===
The Duchess is on her official patrol of the hallway. She is brisk, and has
a great deal of nothing to get through.
You both give way. 'After you' is said for forty minutes, to general joy.
  Goodwill 5/10 (+2), respect 2/10

=== Day 2: the radiator ===
The Duchess is bound for the radiator, having felt a chill. She is gracious,
having been told that she is beautiful. The laundry basket is out: neither
can see the other's tail.
You: ears aside, tail relaxed, eyes relaxed
    "After you. I have lately come to find the cold bracing."
You: ears aside, tail lashing, eyes relaxed
    "After you. I have lately come to find the cold bracing. (Off the
    record, behind the laundry basket: I am measuring the distance.)"
    ###<\___/>      <\___/>###
    ###( o.o )      ( o.o )###
    ###(_m_m_)      (_m_m_)###
The Duchess: ears aside, tail hidden, eyes relaxed
    "After you, dear colleague. It would give us such pleasure."
What she thinks you'll do: yield 66%, hold 16%, push 16%.
You: ears aside, tail up, eyes relaxed
    "After you. I have lately come to find the cold bracing. (Off the
    record, behind the laundry basket: I am, in fact, rather fond of you.)"
You: ears aside, tail up, slow blink
    "After you. I have lately come to find the cold bracing. I mean you no
    harm. (Off the record, behind the laundry basket: I am, in fact, rather
    fond of you.)"
    ###<\___/>      <\___/>###
    ###( u.u )      ( o.o )###
    ###(_m_m_)      (_m_m_)###
The Duchess: ears aside, tail hidden, eyes relaxed
    "After you, dear colleague. It would give us such pleasure."
What she thinks you'll do: yield 76%, hold 19%, push 4%.
You thunder past a cat who was giving way. She notes the breeze.
  ears aside: A BLUFF. Her trust in it: 66% -> 50%
  slow blink: A BLUFF. Her trust in it: 66% -> 50%
  Goodwill 4/10 (-1), respect 4/10 (+2)

=== Day 3: the bowl ===
The Duchess is off to check that the bowl is still there. She is gracious,
having been told that she is beautiful.
