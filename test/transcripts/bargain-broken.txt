AFTER YOU, SAID THE CAT

The hallway is one cat wide. Every day you meet the Duchess in it. Win her
over to treaties on the hallway, the radiator and the bowl.

Set a part, such as `ears flat` or `tail low`, and read your subtitle. Then
`show` her the pose, and `yield`, `hold` or `push`. For the rest, `help`.

=== Day 9: the bowl ===
The Duchess is off to check that the bowl is still there. She is prickly,
and would like someone to ask why.
Under the Grand Bargain, and in exchange for the hallway, she goes first
today. Yield, or you break it.
It was her turn. You go first over her astonishment, and the treaty is void.
The Grand Bargain is at an end, and the hallway has no treaty.
  slow blink: A BLUFF. Her trust in it: 77% -> 63%
  Goodwill 0/10 (-2), respect 3/10

=== Day 10: the hallway ===
The Duchess is in hot pursuit of a moth, down the hallway. She is prickly,
and would like someone to ask why. The sun is glaring off the mirror:
neither can see the other's eyes.
Her ledger:      promises      true  false  trust
  ears aside     I'll yield       0      0    66%
  ears forward   I'll hold        0      0    66%
  ears flat      I'll push        0      0    66%
  tail low       I'll yield       0      0    66%
  tail wrapped   I'll hold        0      0    66%
  tail lashing   I'll push        0      0    66%
  tail up        I won't push     0      0    66%
  eyes away      I'll yield       0      0    66%
  eyes narrowed  I'll hold        0      0    66%
  eyes staring   I'll push        0      0    66%
  slow blink     I won't push     3      1    63%
  your word      all of these     3      1    63%
Treaties:
  hallway:  No treaty.
  radiator: No treaty.
  bowl:     No treaty.
Goodwill 0/10, respect 3/10.
Times that each has gone first: you 3, the Duchess 4.
