# Notes

## Open questions
None.

## Rules that must always hold
1. The same pose in the same situation always has the same subtitle.
2. The other cat responds only to the parts of me that she can see.
3. She trusts a signal less each time it proves false, and never less for any other reason.
4. A treaty exists only after we have both signaled assent to the same terms.
5. She never breaks a treaty. It stands until I break it, or we both agree to a new one.
6. However badly I have behaved, I can still make peace.
7. Her tail never lies. It tells what she will do if I act next, and binds her no longer than that.
8. From any game that play can reach, I can get a treaty of turns on all three matters without breaking a treaty.
9. Her trust in a signal falls only when I've done what `help` says it rules out.
10. A game that an earlier version saved still opens, and goes on from where it was, with her ledger as it was.
11. A bargain's halves begin together and end together. Neither cat ever keeps one half without the other.
12. A bargain exists only if we both assented to just those two matters, that way round. My blink at a bargain never signs anything else.
13. However bad my word is, true signals can make it good again.
14. There's an amnesty only at a signing that brings peace.
15. An amnesty changes her ledger and nothing else: no treaty, gauge or tally.
16. The evening names exactly the gestures whose counts the amnesty changed.
17. While a bargain is on the table, no showing signs a single treaty.
18. A file with a piece missing is left alone.
19. A trust or my word shows above 66% exactly when it's above two thirds.

## Other rules
- A day is one meeting, and the next follows at once.
- Play goes on after the epilogue. It's told again, on the new terms and with the new count of days, whenever a treaty is signed and all three then stand. It invites everyone but the Sun Cat to improve the terms.
- A subtitle's situation is the day's matter, what's hidden, and the draft on the table. Hers depends on her mood too, and on whether she is assenting to a bargain.
- Cover hides the same part of both cats, and never comes on two days in a row. A hidden gesture is subtitled as an aside.
- A pose counts only once it's shown, and you're told if you act after changing a visible part without showing it. She answers the latest one, but judges every gesture that she saw that day, once each.
- A signing ends the day. Nobody goes first, no signal is judged, and it costs 3 goodwill.
- A signing brings peace if all three matters have a treaty after it, and one had none just before. A bargain counts. Each such signing brings an amnesty, which is saved with it. New terms during a peace bring none, and nor does opening a game that's at peace.
- In an amnesty, each gesture that has bluffed gets a fresh page, with both its counts at 0, unless she trusts it more than a new one, so rules 3 and 9 need no exception. Any other gesture keeps its counts.
- The evening tells of an amnesty after the gauges and before the epilogue, and names the gestures as the ledger does, in its order. If there's none to name, it says nothing.
- A gesture starts as trusted 4 times in 6. A kept promise adds one to both numbers, and a bluff adds two to the second.
- Percentages are rounded down, except that a trust or your word that's above two thirds shows as at least 67%. Her forecast is always rounded down, so it can say 66% of a gesture that the ledger has at 67%.
- A gesture that keeps being followed by some other conduct comes to predict that conduct. A false blink or raised tail in her ledger always warns her of a push, even if it was a hold that broke the treaty.
- She signs only if she trusts the blink more than at the start. The goodwill that she needs depends on the terms, the matter and her mood, and the respect on the terms alone. She says what's lacking.
- A blink, a raised tail or a paw lasts for one showing, and a draft lapses unless the next pose assents to it. A blink with a raised tail assents to that pose's own proposal, and not to the draft.
- But while a bargain is on the table, a blink in a pose that proposes a single treaty assents to nothing, and is subtitled as goodwill. She sees it, judges it and answers the proposal as usual, and a further blink signs whatever she puts on the table.
- A showing that signs nothing, and leaves no bargain on the table where there was one, says "The Grand Bargain is off the table." That comes after her subtitle and any forecast, and before "She declines" and "On the table". Acting doesn't say it.
- If you blink, or propose terms that she refuses, she offers turns or her own precedence when she would sign them, unless cover hides a part that the offer needs. She never reopens a treaty herself.
- Under a treaty of turns, hers comes first. On her turn the blink that sealed the treaty is judged again, and to hold or push voids the treaty and makes the blink false. A raised tail is false only after a push.
- The paw points at a matter. It promises nothing, and is never judged, hidden or drawn.
- With tail up, a paw at another matter than today's proposes a bargain on both. With ears flat, today's matter is yours and the other hers, and with ears aside it's the reverse. She has to see that tail and those ears. In any other pose the paw changes nothing for her, and your subtitle merely draws attention to the matter, last but before any aside.
- Behind the coat, a bargain's pose proposes turns, and a blink can sign them, since she answers only what she sees and your subtitle says so.
- Your word is trust, worked out as for one gesture, from the totals of her whole ledger. It's the ledger's last row in `status`, and only bargains need it.
- She declines a bargain for the first of these that applies: the glare hides the blinks; either half's terms are already in force; she doesn't trust your blink; your word isn't above two thirds; goodwill is short; respect is below 4. She then makes her usual offer on today's matter, if she has one. She never proposes a bargain.
- A bargain needs goodwill 5, plus the rank of your matter, minus the rank of hers, and her mood counts as usual. She ranks the hallway 0, the radiator 1 and the bowl 2.
- A bargain is drafted, lapses, is signed and is saved like any treaty, and replaces any treaties on its two matters. Each half works as that cat's precedence does. The morning, `status` and the epilogue say what it's in exchange for.
- A bargain is one treaty, so its signing and its breach each cost what any other's does, once. A breach ends all of it, and so does signing anything new on either matter. If that leaves its other matter without a treaty, the evening says so before the verdicts.
- She declines a single treaty on the terms that a bargain's half already gives, since you already have them.
- To yield on her turn, under her precedence or under turns, wins 1 goodwill, and 1 respect if that's below 4. A breach costs 5 goodwill, and holding on your own turn changes neither gauge.
- Other days change goodwill and respect by these amounts, within 0 to 10. If you yield: +2 and 0 when she yields too, and otherwise +2 and -1. If you hold: no goodwill, and +2, +1 or -1 respect as she yields, holds or pushes. If you push: -1 and +2 when she yields, -2 and +2 when she holds, and -3 and +1 when she pushes too.
- She is prickly on the day after a scuffle or a broken treaty.
- The epilogue calls you the Sun Cat if you go first in all three matters, and the Doormat if she does. Short of that, you are a Great Power if you go first in more matters than she does, and a Junior Partner in the opposite case. A tie is a Concert of Equals.
- The matters come up in rotation, but on even days a settled one makes room for an unsettled one.
- A game that's taken up in the middle of a day goes on from the pose that she last saw. A gesture that was hidden or never shown isn't saved.
- A saved game keeps its own seed, whatever `--seed` says. A file that isn't a whole saved game, or that something else changes during play, is left alone, and the program exits with 1.
- A saved game isn't whole if it lacks anything that every version has saved, at any depth, or has a null in its place. What the game itself leaves out, such as a relaxed part, a draft or a bargain, may be absent, and a list may be empty.
