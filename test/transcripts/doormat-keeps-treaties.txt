AFTER YOU, SAID THE CAT

The hallway is one cat wide. Every day you meet the Duchess in it. Win her
over to treaties on the hallway, the radiator and the bowl.

Set a part, such as `ears flat` or `tail low`, and read your subtitle. Then
`show` her the pose, and `yield`, `hold` or `push`. For the rest, `help`.

=== Day 7: the hallway ===
The Duchess is on her official patrol of the hallway. She is gracious,
having been told that she is beautiful.
Under the Hallway Convention, she goes first today. Yield, or you break it.
You give way, as the treaty provides. She goes by at a state pace.
  slow blink: proved true. Her trust in it: 77% -> 80%
  Goodwill 1/10 (+1), respect 1/10 (+1)

=== Day 8: the radiator ===
The Duchess is racing for the radiator, with snow on her paws. She is
gracious, having been told that she is beautiful. A coat hangs low between
you: neither can see the other's ears.
Under the Radiator Accord, she goes first today. Yield, or you break it.
You honor the treaty. She goes first, and almost looks at you.
  slow blink: proved true. Her trust in it: 80% -> 81%
  Goodwill 2/10 (+1), respect 2/10 (+1)

=== Day 9: the bowl ===
The Duchess is off to check that the bowl is still there. She is gracious,
having been told that she is beautiful.
Under the Peace of the Bowl, she goes first today. Yield, or you break it.
You give way, as the treaty provides. She goes by at a state pace.
  slow blink: proved true. Her trust in it: 81% -> 83%
  Goodwill 3/10 (+1), respect 3/10 (+1)

=== Day 10: the hallway ===
The Duchess is on her official patrol of the hallway. She is brisk, and has
a great deal of nothing to get through. The sun is glaring off the mirror:
neither can see the other's eyes.
Under the Hallway Convention, she goes first today. Yield, or you break it.
You honor the treaty. She goes first, and almost looks at you.
  slow blink: proved true. Her trust in it: 83% -> 84%
  Goodwill 4/10 (+1), respect 4/10 (+1)

=== Day 11: the radiator ===
The Duchess is bound for the radiator, having felt a chill. She is gracious,
having been told that she is beautiful.
Under the Radiator Accord, she goes first today. Yield, or you break it.
You give way, as the treaty provides. She goes by at a state pace.
  slow blink: proved true. Her trust in it: 84% -> 85%
  Goodwill 5/10 (+1), respect 4/10

=== Day 12: the bowl ===
The Duchess is flying to the bowl, having heard the can opener. She is
prickly, and would like someone to ask why. The sun is glaring off the
mirror: neither can see the other's eyes.
Under the Peace of the Bowl, she goes first today. Yield, or you break it.
