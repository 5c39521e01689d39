# After You, Said the Cat

This is a game of diplomacy between two cats, played by typing lines in a terminal. Every day you
meet the Duchess in a hallway that's one cat wide, and only one of you can go first. You negotiate
in ears, tail and blinks, which are translated into dignified subtitles, and she remembers which of
your signals were bluffs. Your aim is peace, which is a treaty on each of three matters: the
hallway, the radiator and the bowl.

## Building and starting it

You need the Stet toolchain. The first command builds the game, and any of the others starts it.

    stet build               # writes tmp/main
    tmp/main                 # plays a game that isn't saved
    tmp/main tmp/cats.json   # saves every move in that file, and goes on from it next time
    tmp/main --seed 7        # starts a new game whose days are the same for the same moves

Type one command to a line. `help` lists the gestures and the rules, `look` describes the day again,
`status` shows where you stand, and `quit` ends the sitting.

## A first treaty

On day 1, you blink to promise that you won't push, show her that, and keep the promise by yielding.
On day 2, you yield again to win some goodwill. On day 3, she answers your blink with an offer, and
a second blink signs it. You can type these eight lines yourself, or send them all at once:

    printf 'blink\nshow\nyield\nyield\nblink\nshow\nblink\nshow\n' | tmp/main --seed 1

The game prints this:

```text
AFTER YOU, SAID THE CAT

The hallway is one cat wide. Every day you meet the Duchess in it. Win her
over to treaties on the hallway, the radiator and the bowl.

Set a part, such as `ears flat` or `tail low`, and read your subtitle. Then
`show` her the pose, and `yield`, `hold` or `push`. For the rest, `help`.

=== Day 1: the hallway ===
The Duchess is on her official patrol of the hallway. She is brisk, and has
a great deal of nothing to get through.
You: ears relaxed, tail relaxed, slow blink
    "I mean you no harm."
        /\_/\        |\_|\
       ( u.u )      ( o.o )
     ~~(_m_m_)      (_===_))
The Duchess: ears forward, tail wrapped, eyes relaxed
    "We have the floor, and do not propose to yield it. You may think of us
    as a new wall."
What she thinks you'll do: yield 44%, hold 44%, push 11%.
You become briefly two-dimensional. She goes first, and is gratified.
  slow blink: proved true. Her trust in it: 66% -> 71%
  Goodwill 5/10 (+2), respect 1/10 (-1)

=== Day 2: the radiator ===
The Duchess is bound for the radiator, having felt a chill. She is gracious,
having been told that she is beautiful. The laundry basket is out: neither
can see the other's tail.
You both give way, until each has backed into a different room. A triumph.
  Goodwill 7/10 (+2), respect 1/10

=== Day 3: the bowl ===
The Duchess is off to check that the bowl is still there. She is gracious,
having been told that she is beautiful.
You: ears relaxed, tail relaxed, slow blink
    "I mean you no harm."
        /\_/\       =-___-= |
       ( u.u )      ( u.u ) |
     ~~(_m_m_)      (_m_m_)/
The Duchess: ears flat, tail up, slow blink
    "We lay before you the Peace of the Bowl, to which we have already
    assented. It provides that we shall always go first, and that you may
    watch."
On the table: She goes first. To sign, `blink` and `show`.
You: ears relaxed, tail relaxed, slow blink
    "I hereby assent that you shall go first."
        /\_/\        /\_/\
       ( u.u )      ( u.u )
     ~~(_m_m_)      (_m_m_)~~
The Duchess: ears relaxed, tail relaxed, slow blink
    "We assent to the Peace of the Bowl. We had always hoped that it would
    come to this."
SIGNED: the Peace of the Bowl. She goes first.
Noses are touched. She feels that she has been generous enough for now.
  Goodwill 4/10 (-3), respect 1/10

=== Day 4: the hallway ===
The Duchess is on her official patrol of the hallway. She is gracious,
having been told that she is beautiful. The sun is glaring off the mirror:
neither can see the other's eyes.
```

## How to play

**Each day is one meeting, about one matter.** You strike a *pose* by setting one part at a time, as
in `ears flat` or `tail low`, and each of those gestures promises what you will do. A pose counts
only once you `show` it, and then she replies with her own. You end the day with `yield`, `hold` or
`push`. On some days there is *cover*, which is a coat, a basket or a glare that hides the same part
of both cats.

**She keeps a *ledger*,** with a page for each gesture. When you act, she counts each gesture that
she saw that day, once, as true or as a bluff. Her *trust* in the gesture comes from those counts,
and starts at two thirds. Your *word* is her trust in all your gestures, taken as one. She also has
two *gauges*, which run from 0 to 10. Goodwill is how much she likes you, and respect is how
seriously she takes you.

**A treaty says who goes first on one matter.** `tail up` proposes that you take turns. With
`ears flat` it proposes that you always go first, and with `ears aside` that she does. A `blink`
assents. Terms that she has blinked at are a *draft*, which lies on the table until your next pose
signs it or lets it lapse. She needs enough goodwill and respect to sign, and says what's lacking. A
day on which a treaty lets her go first is *her turn*, and to hold or push then breaks the treaty.

**A Grand Bargain is one treaty on two matters,** with one *half* for each cat. You propose it by
pointing your paw at the second matter. On a hallway day, `ears flat`, `tail up` and `paw bowl`
propose that you go first in the hallway, and she at the bowl.

**Peace brings an *amnesty*,** in which she forgives bluffs. The game then tells you what history
will call you, and you can play on. NOTES.md has the finer rules.

## What's proved

`stet prove` checks the statements in this section. They hold for any state of the game, and for
every move that doesn't crash. They are about what a command does to the game, and the pose that she
replies with. How a typed line is read, and what is printed, are only tested unless it says so here.
Most of the claims are in src/checks/, which has a file for each rule.

**Your pose and its subtitle.** Your pose changes just as you asked. A blink, a raised tail or a paw
lasts for one showing, and only showing and acting change the game. When you change the pose, its
subtitle is made from that pose and the day's matter, cover and draft, and from nothing else. The
compiler also checks that neither cat's subtitle uses a clock, chance or any other input.

**What she sees.** Two poses that differ only in a hidden part get the same reply, and leave the
same game. So do two that differ only in the paw, unless it proposes a bargain.

**Her trust.** When you act, her trust falls in each gesture that she saw that day and that proved
false. Breaking a treaty also proves your blink false, but a raised tail is false only if you push.
Her trust falls at no other time. It's an exact fraction, so the screen may not show a very small
fall. The percentage of a trust or your word is above 66 exactly when the fraction is above two
thirds, and is otherwise rounded down. That the screen prints that percentage is only tested.

**Her reply.** She works out the odds on what you'll do from her ledger. If she sees just one
gesture, and it promises to yield, hold or push, her odds on that are exactly her trust in it. A
bluff worsens her odds on that gesture's promise in any pose that has it, if the rest of the ledger
stays the same. Where no treaty decides the day, she does what's best for her at those odds, except
that she won't push while a draft is on the table, and holds instead. Her tail, when you can see it,
never lies about what she will do if you act next.

**Signing.** A treaty is made or replaced only when each cat has seen the other blink, and it has
the terms that you both assented to. Your blink assents to the draft, unless she sees your tail up.
Then it assents to your own proposal, or to nothing if that's on a single matter and a bargain is on
the table. She leaves a draft on the table only if she is ready to sign it, and she signs only if
her trust in your blink is above two thirds. She never reopens a treaty herself. If she objects that
goodwill or respect is lacking, it is, and the level that she needs is at most 10.

**Keeping treaties.** A treaty ends only if you hold or push on her turn, or you both sign a new one
on a matter that it covers. On your turn she lets you through. Under a treaty of turns, hers comes
first, and then you alternate. The morning's reminder of a treaty says to yield on her turn, and to
hold on yours. That each morning prints it is only tested.

**Bargains.** A bargain begins only if you both assent to just those two matters, that way round, it
gives each of you something new, and your word is above two thirds. She never proposes one. While it
stands, each cat goes first in its own half, and when it ends, neither is left with that half. If
she sees you blink at a bargain, that bargain is signed or nothing is. While one is on the table, no
showing signs a treaty on a single matter. But she answers only what she sees, so with your ears
behind the coat, a bargain's pose proposes turns on the day's matter, and a blink can sign that.

**The amnesty.** A signing that brings peace sets both counts to 0 for each gesture that has
bluffed, unless she trusts it more than a new one. It leaves the other pages alone, and no other
showing changes her ledger. An amnesty changes no treaty, no gauge and no tally of who went first.
It never lowers her trust in a gesture, and always leaves your word above two thirds. Given her
ledger from before and after, the game picks out exactly the gestures whose counts changed. That
it's given those two ledgers, and prints the names, is only tested.

**Costs.** A signing ends the day with nobody going first, and costs 3 goodwill. Pushing or breaking
a treaty costs some goodwill, and yielding wins some, as far as the gauge goes. Keeping a treaty on
her turn wins 1 respect if that's below 4, and otherwise none. She is prickly on the day after you
both push or you break a treaty.

**The days.** The matters come up in rotation, but on even days one that has a treaty makes room for
one that has none. Cover never comes on two days in a row.

**No game is a dead end.** Whatever you've done and whatever the seed brings, you can have peace
within 54 days, plus 8 for each false blink in her ledger. The proof's player gets it by letting her
go first. Without breaking a treaty, you can also bring her to sign turns on each matter, once it
comes up on a day without cover. That such a day comes is only tested. True signals can always bring
your word above two thirds, without breaking a treaty. That she then signs a bargain is only tested.

## What's only tested

`stet test --scripts` runs the tests. Besides what's named above, they cover these things.

- Commands are read as `help` describes them, and each cover hides the right part.
- The subtitles have the right wording and line breaks, and yours assents to just what gets signed.
  Hers, and yours under `look`, are given the right pose and situation. Most of the jokes have no
  test.
- The rest of the screen agrees with the game. That includes her pose and her forecast of what
  you'll do, the ledger and her verdicts on your gestures, the terms that are offered or signed, her
  reasons to decline, and the warning of a pose that you didn't show. It also includes what's told
  of a bargain, an amnesty and the peace.
- Her trust falls for just what `help` says that a gesture rules out.
- Her mood and her errand sway her choice, and her ears bluff only in some moods. She asks for the
  right goodwill and respect, and prefers the right offer.
- Each way for a day to end moves the gauges by its exact amounts, from any levels.
- A patient player can make peace after any history, and win turns after a hundred days of lies.
- Every move is saved, and a saved game reads back with its seed, the pose that she last saw, its
  bargains and an amnesty's fresh pages. It survives a crash, and a second sitting doesn't write
  over it.
- Games and drafts from earlier versions still open, and opening a game brings no amnesty.
- A saved game that lacks a piece, at any depth, is refused and left alone.
- The example above prints what it shows.

## What's checked as the game runs

When a saved game is opened, the program checks that it's whole, that its counts are possible, and
that any bargain has both halves. Nothing stops you from forging a treaty in the file, or from
removing something that a game needn't have, such as a draft or a whole page of her ledger.
Arithmetic is checked for overflow.
