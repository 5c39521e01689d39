# After You, Said the Cat

A game for the terminal. Every day you meet the Duchess in a hallway that's one cat wide. You
negotiate in ears, tail and blinks, with subtitles, and she remembers which signals were bluffs. Win
her over to treaties on the hallway, the radiator and the bowl.

## Playing

    stet build               # writes tmp/main
    tmp/main                 # a game that isn't saved
    tmp/main tmp/cats.json   # saves every move in that file, and goes on from it next time
    tmp/main --seed 7        # for a new game: the same number and moves give the same days

Set one part to a line, `show` her the pose, and then `yield`, `hold` or `push`. `help` lists the
gestures and explains treaties, and `status` shows how far she trusts each gesture. On the first
day, `ears aside` and then `tail lashing` gives:

    You: ears aside, tail lashing, eyes relaxed
        "After you. I insist, and shall be wounded if you refuse. That said, and
        my tail is most insistent on this, by 'after' I may, in certain
        respects, mean 'before'."

If your word is good, you can trade one matter for another in a Grand Bargain. On a hallway day,
`ears flat`, `tail up` and `paw bowl` propose that the hallway be yours, and the bowl hers.

The signing that brings peace also brings an amnesty. She starts a fresh page for each gesture that
has bluffed her, unless she trusts it more than a new one, and that mends your word at once.

## What's proved

The proofs hold for any state of the game, and for every move that doesn't crash. They cover what a
command does to the game, and the pose that she replies with. Reading the command is only tested, and
so is what's printed, except where a rule below says otherwise.

- **Subtitles.** Your pose changes just as you asked, and its subtitle is made from that pose and
  today's matter, cover and draft, and from nothing else. The compiler checks that neither cat's
  subtitle uses a clock, chance or other input.
- **What she sees.** Two poses that differ only in a part that she can't see get the same reply, and
  leave the game in the same state. So do two that differ only in the paw, unless it proposes a
  bargain. Only showing and acting change the game. A blink, a raised tail or a paw lasts for one
  showing.
- **Trust.** When you act, her trust falls in each signal that she saw that day and that proved
  false. Breaking a treaty, even without a push, proves your blink false. A raised tail is false
  only if you push. Trust falls at no other time. It's an exact fraction, so the percentage on the
  screen may not show a very small fall. The percentage of a trust or your word is above 66 exactly
  when the fraction is above two thirds, and is otherwise rounded down. That the screen prints that
  percentage is only tested.
- **Her reply.** Her odds on what you'll do come from her ledger. If she sees just one gesture, and
  it promises to yield, hold or push, her odds on that are exactly her trust in it. A bluff worsens
  her odds on that gesture's promise, in any pose that has it, if the rest of the ledger stays the
  same. Where no treaty decides it, she does what's best for her at those odds, except that while a
  draft is on the table, she holds where she would have pushed.
- **Signing.** A treaty is made or replaced only when each cat has seen the other blink, and it has
  the terms that you both assented to. She signs only if she trusts your blink more than at the
  start. She signs the draft on the table if your next pose blinks without a raised tail. A blink
  with a raised tail assents to that pose's own proposal instead, or to nothing if that's a single
  treaty and a bargain is on the table. She never reopens a treaty herself. If she objects that
  goodwill or respect is lacking, it is, and the level that she needs is at most 10.
- **Keeping treaties.** A treaty ends only if you hold or push on her turn, or you both sign a new
  one on a matter that it covers. On your turn she lets you through, and turns alternate, starting
  with hers. The reminder of a treaty says to yield on her turn, and to hold on yours.
- **Bargains.** A bargain begins only if you both assent to just those two matters, that way round,
  it gives each of you something new, and your word is above two thirds. She never proposes one.
  While it stands, each half is that cat's precedence, and when it ends, neither cat is left with
  its half. If she sees you blink at a bargain, that bargain is signed or nothing is. While a
  bargain is on the table, no showing signs a single treaty. But with your ears behind the coat, a
  bargain's pose proposes turns on today's matter alone, and a blink can sign that.
- **Your word** is trust worked out from the totals of her whole ledger. From any game, true signals
  can bring it above two thirds, without breaking a treaty. That she then signs a bargain is only
  tested.
- **Amnesty.** A signing that brings peace wipes both counts of each gesture that has bluffed, unless
  she trusts it more than a new one, and leaves every other gesture's alone. No other showing
  changes her ledger. An amnesty changes no treaty, gauge or tally, never lowers her trust in a
  gesture, and always leaves your word above two thirds. Given her ledger from before and after, the
  evening picks out exactly the gestures whose counts changed. That it's given those two ledgers,
  and prints the names, is only tested.
- **Costs.** A signing costs 3 goodwill. A breach or a push costs some, and yielding wins some, as
  far as the gauge goes. Keeping a treaty on her turn wins 1 respect if that's below 4, and
  otherwise none. She is prickly on the day after a scuffle or a breach.
- **Peace.** From any game, whatever the seed brings, you can have all three treaties within 54
  days, plus 8 for each false blink in her ledger. The proof's player gets them by letting her go
  first.
- **Equal terms.** From any game, and without breaking a treaty, you can bring her to sign turns on
  each of the three matters, once it comes up on a day without cover. The seed decides when that is,
  so it's only tested that the day comes.
- **Her tail,** when you can see it, never lies about what she will do if you act next.
- **The days.** The matters come up in rotation, apart from an even day's swap for an unsettled one,
  and cover never comes on two days in a row.

## What's only tested

- Reading commands, and which part each cover hides.
- The wording of the subtitles and how it's broken into lines, that your subtitle assents to just
  what gets signed, and that hers, and yours under `look`, are given the right pose and situation.
- That the rest of the screen agrees with the game: her pose, her forecast, the ledger, the verdicts,
  the terms on the table and the terms signed, her reasons and their order, the warning of an unshown
  pose, what each half of a bargain is in exchange for, the news that it's off the table or at an
  end, the news of an amnesty and the epilogue, and that each morning prints the reminder. Most of
  the jokes have no test.
- That her trust falls for just what `help` says that a signal rules out.
- What each course is worth to her in each mood and on each errand, when her ears bluff, the goodwill
  and respect that she asks for, and which offer she prefers.
- The exact size of the other changes in goodwill and respect, for every ending and from any levels.
- That a patient player can make peace after any history, and win treaties of turns after a hundred
  days of lies.
- That every move is saved, and that a saved game reads back, keeps its seed, the pose that she last
  saw, a drafted or signed bargain and an amnesty's fresh pages, survives a crash, and isn't
  overwritten by a second sitting. Games and drafts from an earlier version are read too, and opening
  a game brings no amnesty.
- That a saved game with any piece missing, at any depth, is refused and left alone.

## What's checked at run time

A saved file's shape and counts are checked as it's read, and so is that a bargain has both halves.
But nothing stops you from forging a treaty in it, or from removing what a game needn't have, such
as a draft or a whole page of her ledger. Arithmetic is checked for overflow.
