# Reviews

## 2027-01-09, at 3c94f6c: no bug found

### What I tried
- **Play.** 120 random games of the built program, 32,000 days in all, with 5,900 restarts from the
  file. Every line was compared with a separate model of NOTES.md and the tickets: the ledger and
  verdicts, gauges, tallies, drafts, her reasons to decline, and her tail against what she then did.
  They had 4,400 signings, 1,000 bargains, 1,100 breaches and 1,100 amnesties, and no difference. The
  model doesn't work out her forecast, her choice of course or the subtitles, which I only read.
- **The owner's 22 cases** match exactly.
- **Old games.** 1,000 files written by four earlier versions, 184 of them with a draft on the
  table. All opened with the same ledger and treaties, and a blink signed what it did before.
- **The file:** empty, cut short at every byte, written out twice, a folder, reached by a link or a
  dangling one, changed or deleted during play, and played by four sittings at once. Also half a
  bargain, an unknown field, and counts near a billion. No move that was told was lost.
- **Input:** capitals, CR LF, a byte-order mark, bytes that aren't text, no last newline, seeds at
  and past their limits, and the program piped into itself.

### For the owner to decide
The first three are as NOTES.md says, and the last takes a file that was edited by hand.

1. **Raising the tail again at a drafted bargain can give away her half for nothing.** With
   `--seed 1`, enter `blink`, `show`, `yield` twice over, then `hold`, `hold`, `aside`, `up`,
   `paw bowl`, `show`. The table has "The bowl is yours, and the radiator hers." Now `up`, `blink`,
   `show` prints "SIGNED: the Radiator Accord. She goes first.", and the bowl has no treaty. The paw
   lapsed and the ears didn't, so the pose was a new proposal. The subtitle says so beforehand, but
   nothing says that the bargain is being dropped. Does that meet "My blink at a bargain never signs
   anything else"?
2. **Behind the coat, the pose for a bargain signs turns.** With `--seed 2`, enter `blink`, `show`,
   `yield`, `hold`, `hold`, `flat`, `up`, `paw bowl`, `blink`, `show`. It prints "SIGNED: the Hallway
   Convention. You take turns." One of your cases asks for this, and the subtitle warns of it. But
   if a bargain already covers today's matter, that signing also ends it, and the player is told
   that only afterward.
3. **An amnesty passes over some gestures that have bluffed,** though its ticket wipes them all.
   This is the open question in NOTES.md. With ears flat at 5 true and 1 false, and tail lashing at
   4 and 1, only the tail is wiped and named. It isn't rare: 1,371 of the 1,446 peaces in my games,
   whose players were mostly honest, left a false count on the ledger. It costs the player no trust.
4. **A part of a saved game that's been emptied is filled in without a word.** With `"memory":{}`
   and `"relations":{}` in a day 6 game, the file opens and is rewritten with a blank ledger,
   goodwill 3 and respect 2. NOTES.md says that a file that isn't a whole saved game is left alone.
   I found no way to get such a file but by editing it, so I haven't counted it as a bug.

## 2027-01-09, at 28ca4bd: no bug found

### What I tried
I looked where the review above didn't. Its four points still stand.

- **Her forecast and her choice of course,** against a model in Python, over 200 random games of the
  built program: 60,000 days and 65,000 forecasts, with ties between courses, and no difference. The
  model takes what each course is worth to her from the code, since no document gives that.
- **Subtitles.** In those games, 6,588 pairs of pose and situation each kept one subtitle, whatever
  the order of the commands, and under `look` too. Hers and the picture never varied with a hidden
  part. All 2,475 signings had the terms that my subtitle assented to. I read all 100 poses of a
  hallway day in plain view, and all of her replies that came up on bowl days.
- **The gaps that README.md names.** After each of 300 random bad histories, a patient player won a
  bargain and then turns on all three matters, with no breach, in 30 days as a rule and 89 at most.
  Over 300 seeds of 1,000 days, the longest wait for a matter to come up without cover was 30 days.
  A forged treaty is accepted, as README.md says.
- **Stopping.** At a real terminal: Ctrl-C, Ctrl-D and a hang-up. Then 300 kills while saving, and a
  save that can't be written in full. No move that was told was lost, and no stray file was left.
- **The file:** very long and non-UTF-8 names, a loop of links, a hard link, counts at the integer
  limit, a repeated gesture, an impossible pose or turn, and a later version's layout. Each was used,
  or refused and left alone. A named pipe waits for a writer. 5,000 saved moves took 1.4 s.
- **Old games,** 600 from six earlier versions, back to the first that saved. All opened with the
  same ledger. Going back to the earlier version afterward never changed the file.

### For the owner to decide
It's small, and the rule itself is kept, so I haven't counted it as a bug.

1. **She can sign at a figure that she has just called too low.** Percentages are rounded down, and
   her bar is exactly two thirds. With `--seed 1`, enter `blink`, `show`, `push` 24 times, and `blink`,
   `show`, `yield` 96 times. To `aside`, `up`, `blink`, `show` she answers "It's at 66%, and has to be
   above 66%." With 98 in place of 96, `status` still shows 66%, and she signs. It takes 16 or more
   bluffs, and it never goes against the player, since 67% on the screen is always enough trust.
