# Notes

## Open questions
None.

## Rules that must always hold
1. The same pose in the same situation always has the same subtitle.
2. The other cat responds only to the parts of me that she can see.
3. She trusts a signal less each time it proves false, which is when I've done what `help` says it rules out, and never less for any other reason.
4. A trust or my word shows above 66% exactly when it's above two thirds.
5. Her tail never lies. It tells what she will do if I act next, and binds her no longer than that.
6. A treaty exists only after we have both signaled assent to the same terms, which for a bargain are just those two matters, that way round. My blink at a bargain never signs anything else, and while a bargain is on the table, no showing signs a single treaty.
7. She never breaks a treaty. It stands until I break it, or we both agree to a new one.
8. A bargain's halves begin together and end together. Neither cat ever keeps one half without the other.
9. There's an amnesty only at a signing that brings peace. It changes her ledger and nothing else: no treaty, gauge or tally. The evening names exactly the gestures whose counts it changed.
10. However badly I have behaved, I can still make peace, and true signals can make my word good again. From any game that play can reach, I can get turns on all three matters without breaking a treaty.
11. A game that an earlier version saved still opens, and goes on from where it was, with her ledger as it was.
12. A file with a piece missing is left alone.

## Other rules
These are the ones that neither SPEC.md nor README.md gives.

### Poses and subtitles
- Her subtitle's situation is the day's matter, the cover, her mood, and whether she is assenting to a bargain.
- A hidden gesture is subtitled as an aside.
- She answers the latest pose that was shown. You're told if you act after changing a visible part without showing it.
- The paw promises nothing, and is never judged, hidden or drawn. Where it proposes no bargain, your subtitle merely draws attention to its matter, last but before any aside.

### Trust
- A gesture starts as trusted 4 times in 6. A kept promise adds one to both numbers, and a bluff adds two to the second. Your word is worked out in the same way from the ledger's totals, and is its last row in `status`.
- Her forecast is always rounded down, so it can say 66% of a gesture that the ledger has at 67%.
- A gesture that keeps being followed by some other conduct comes to predict that conduct. A false blink or raised tail in her ledger always warns her of a push, even if it was a hold that broke the treaty.
- On her turn, the blink that sealed the treaty is judged again, whether or not you blinked that day.

### Treaties
- The goodwill that she needs depends on the terms, the matter and her mood, and the respect on the terms alone. Only a bargain needs your word.
- If you blink, or propose terms that she refuses, she offers turns or her own precedence when she would sign them, unless cover hides a part that the offer needs.
- She declines terms that you already have, even if it's a bargain's half that gives them.

### Bargains
- With ears aside in place of flat, a bargain's pose makes today's matter hers, and the other yours. She has to see the tail and the ears, and the paw has to be at another matter than today's.
- A bargain needs goodwill 5, plus the rank of your matter, minus the rank of hers, and her mood counts as usual. She ranks the hallway 0, the radiator 1 and the bowl 2.
- She declines a bargain for the first of these that applies: the glare hides the blinks; either half's terms are already in force; she doesn't trust your blink; your word isn't above two thirds; goodwill is short; respect is below 4. She then makes her usual offer on today's matter, if she has one.
- While a bargain is on the table, a blink in a pose that proposes a single treaty assents to nothing, and is subtitled as goodwill. She sees it, judges it and answers the proposal as usual, and a further blink signs whatever she puts on the table.
- A showing that signs nothing, and leaves no bargain on the table where there was one, says "The Grand Bargain is off the table." That comes after her subtitle and any forecast, and before "She declines" and "On the table". Acting doesn't say it.
- The morning, `status` and the epilogue say what each half is in exchange for.
- A bargain's signing and its breach each cost what any other treaty's does, once. If its end leaves its other matter without a treaty, the evening says so before the verdicts.

### Goodwill and respect
- Under a treaty, to yield on her turn wins 1 goodwill, a breach costs 5, and holding on your own turn changes neither gauge.
- Other days change goodwill and respect by these amounts. If you yield: +2 and 0 when she yields too, and otherwise +2 and -1. If you hold: no goodwill, and +2, +1 or -1 respect as she yields, holds or pushes. If you push: -1 and +2 when she yields, -2 and +2 when she holds, and -3 and +1 when she pushes too.

### Peace
- A signing brings peace if all three matters have a treaty after it, and one had none just before. So a bargain can bring it, a peace that's lost and made again brings another amnesty, and new terms during a peace bring none.
- The evening tells of an amnesty after the gauges and before the epilogue, and names the gestures as the ledger does, in its order. If there's none to name, it says nothing.
- The epilogue is told again, on the new terms and with the new count of days, whenever a treaty is signed and all three then stand. It invites everyone but the Sun Cat to improve the terms.
- It calls you the Sun Cat if you go first in all three matters, and the Doormat if she does. Short of that, you are a Great Power if you go first in more matters than she does, and a Junior Partner in the opposite case. A tie is a Concert of Equals.

### Saved games
- A game that's taken up in the middle of a day goes on from the pose that she last saw. A gesture that was hidden or never shown isn't saved.
- A saved game keeps its own seed, whatever `--seed` says.
- A saved game isn't whole if it lacks anything that every version has saved, or has a null in its place. What the game itself leaves out, such as a relaxed part, a draft or a bargain, may be absent, and a list may be empty.
- If a file isn't a whole saved game, or something else changes it during play, it's left alone and the program exits with 1.
