AFTER YOU, SAID THE CAT

The hallway is one cat wide. Every day you meet the Duchess in it. Win her
over to treaties on the hallway, the radiator and the bowl.

Set a part, such as `ears flat` or `tail low`, and read your subtitle. Then
`show` her the pose, and `yield`, `hold` or `push`. For the rest, `help`.

=== Day 1: the hallway ===
The Duchess is on her official patrol of the hallway. She is brisk, and has
a great deal of nothing to get through.
SIGNAL, one part to a line. Each gesture promises what you will do:
           I'll yield   I'll hold       I'll push      I won't push
           ears aside   ears forward    ears flat
           tail low     tail wrapped    tail lashing   tail up
           eyes away    eyes narrowed   eyes staring   blink
  paw      points at a matter, as in `paw bowl`, and promises nothing
  relax    relaxes every part, or just one, as in `relax tail`
  show     shows her the pose, as often as you like

ACT, to end the day. Every signal that she saw today is then judged.
  yield    Let her go first. It wins goodwill, and costs a little respect.
           But keeping a treaty on her turn wins 1 respect, if that's below 4.
  hold     Stand fast, and go first if she yields, which wins respect.
  push     Go first, unless she pushes too. It wins respect, at a price.
Her ears may bluff, but her tail never lies. It tells what she will do
if you act next, and binds her no longer than that.

TREATIES need her goodwill, her respect, and her trust in your blink.
  tail up  proposes that you take turns on today's matter. With ears flat
           you go first, and with ears aside she does.
  blink    assents. It's signed when you both blink at the same terms.
A blink, a raised tail or a paw lasts for one showing. Your ears still
promise, so if she refuses a demand to go first, either they or your tail
will have lied.
To hold or push on her turn breaks the treaty. Your blink sealed it, so
any breach makes the blink false, even if you didn't blink that day.
A raised tail is false only if you push.

BARGAINS trade one matter for another. With tail up, point your paw at
another matter than today's. With ears flat, today's is yours and the other
hers. With ears aside, it's the reverse. She has to see that tail and those
ears, and each of you has to get something new.
Your word has to be above two thirds. It's her trust in all your signals
together, and the last row of `status`. True signals can always mend it.
She ranks the hallway 0, the radiator 1 and the bowl 2. She needs respect 4,
and goodwill 5, plus the rank of your matter, minus the rank of hers, give or
take her mood.
While a bargain is on the table, a blink in a pose that proposes a single
treaty assents to nothing. If she accepts that treaty, blink again to sign it.
A bargain is one treaty. If you break it, or you both sign anything new on
either of its matters, all of it ends.

An AMNESTY comes with the signing that brings peace: she starts a fresh page
for each gesture that has bluffed her, unless she trusts it more than a new one.

ASK: look, status (her trust, and your treaties), help, quit
With your tail, you can say:
  tail low       I'll yield
  tail wrapped   I'll hold
  tail lashing   I'll push
  tail up        I won't push
  tail relaxed   nothing
With your ears, you can say:
  ears aside     I'll yield
  ears forward   I'll hold
  ears flat      I'll push
  ears relaxed   nothing
With your paw, you can point at:
  paw hallway    the hallway
  paw radiator   the radiator
  paw bowl       the bowl
  paw relaxed    nothing
No cat has ever done that. Try `help`.
You: ears flat, tail relaxed, eyes relaxed
    "I am coming through, and regret in advance whatever is in the way."

=== Day 1: the hallway ===
The Duchess is on her official patrol of the hallway. She is brisk, and has
a great deal of nothing to get through.
You: ears flat, tail relaxed, eyes relaxed
    "I am coming through, and regret in advance whatever is in the way."
(You didn't show her that last pose.)
You both give way. 'After you' is said for forty minutes, to general joy.
  Goodwill 5/10 (+2), respect 2/10

=== Day 2: the radiator ===
The Duchess is bound for the radiator, having felt a chill. She is gracious,
having been told that she is beautiful. The laundry basket is out: neither
can see the other's tail.
The talks are adjourned for a nap.
