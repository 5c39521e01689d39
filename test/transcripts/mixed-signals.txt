AFTER YOU, SAID THE CAT

The hallway is one cat wide. Every day you meet the Duchess in it. Win her
over to treaties on the hallway, the radiator and the bowl.

Set a part, such as `ears flat` or `tail low`, and read your subtitle. Then
`show` her the pose, and `yield`, `hold` or `push`. For the rest, `help`.

=== Day 1: the hallway ===
The Duchess is on her official patrol of the hallway. She is brisk, and has
a great deal of nothing to get through.
You: ears aside, tail relaxed, eyes relaxed
    "After you. I insist, and shall be wounded if you refuse."
You: ears aside, tail lashing, eyes relaxed
    "After you. I insist, and shall be wounded if you refuse. That said, and
    my tail is most insistent on this, by 'after' I may, in certain
    respects, mean 'before'."
You: ears aside, tail lashing, eyes away
    "After you. I insist, and shall be wounded if you refuse. That said, and
    my tail is most insistent on this, by 'after' I may, in certain
    respects, mean 'before'. Kindly disregard my tail, which does not speak
    for this government."
    (( <\___/>       |\_|\
     S (o.o  )      ( o.o )
      \(_m_m_)      (_===_))
The Duchess: ears forward, tail wrapped, eyes relaxed
    "We have the floor, and do not propose to yield it. You may think of us
    as a new wall."
What she thinks you'll do: yield 76%, hold 4%, push 19%.
You: ears aside, tail lashing, eyes narrowed
    "After you. I insist, and shall be wounded if you refuse. That said, and
    my tail is most insistent on this, by 'after' I may, in certain
    respects, mean 'before'. I am, er, obliged to add that the advance will
    be conducted from a seated position. I trust that this is clear."
    (( <\___/>      <\___/>
     S ( =.= )      ( o.o )
      \(_m_m_)      (_m_m_)___
The Duchess: ears aside, tail low, eyes relaxed
    "Proceed. We can spare you four seconds. We had in any case forgotten
    where we were going."
What she thinks you'll do: yield 33%, hold 33%, push 33%.
You hold. She discovers an urgent need to wash, and you stroll by.
  ears aside: A BLUFF. Her trust in it: 66% -> 50%
  tail lashing: A BLUFF. Her trust in it: 66% -> 50%
  eyes away: A BLUFF. Her trust in it: 66% -> 50%
  eyes narrowed: proved true. Her trust in it: 66% -> 71%
  Goodwill 3/10, respect 4/10 (+2)

=== Day 2: the radiator ===
The Duchess is bound for the radiator, having felt a chill. She is gracious,
having been told that she is beautiful. The laundry basket is out: neither
can see the other's tail.
