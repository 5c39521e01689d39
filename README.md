# After You, Said the Cat

A game for the terminal. Every day you meet the Duchess in a hallway that's one cat wide. You
negotiate in ears, tail and blinks, with subtitles, and she remembers which signals were bluffs. Win
her over to treaties on the hallway, the radiator and the bowl.

## Playing

    stet build               # writes tmp/main
    tmp/main                 # a game that isn't saved
    tmp/main tmp/cats.json   # saves every move in that file, and goes on from it next time
    tmp/main --seed 7        # for a new game: the same number and moves give the same days

Set one part to a line, `show` her the pose, and then `yield`, `hold` or `push`. `help` lists the
gestures and explains treaties, and `status` shows how far she trusts each gesture. On the first
day, `ears aside` and then `tail lashing` gives:

    You: ears aside, tail lashing, eyes relaxed
        "After you. I insist, and shall be wounded if you refuse. That said, and
        my tail is most insistent on this, by 'after' I may, in certain
        respects, mean 'before'."

## What's proved

- Two poses that differ only in a part that she can't see get the same reply, and leave the game in
  the same state.
- When you act, her trust falls in each signal that she saw that day and that proved false, and in
  your blink if you broke a treaty. It falls at no other time. Trust is an exact fraction, so the
  percentage on the screen may not show a very small fall.
- A treaty is made or replaced only when each cat has seen the other blink, and it has the terms
  that you both assented to.
- A treaty ends only if you take her turn or you both replace it. On your turn she lets you through.
- Her tail, when you can see it, never lies about what she means to do if you act next.

The compiler checks that a subtitle is made from the pose and the situation alone, with no clock,
chance or other input.

## What's only tested

- The wording of the subtitles and the narration, and that the game gives them the right pose and
  situation.
- How her mood, her errand and her trust decide her reply, which terms she accepts, and that turns
  alternate.
- That a patient player can make peace after any history.
- That a saved game reads back, survives a crash, and isn't overwritten by a second sitting.

A saved file's shape and counts are checked as it's read, but nothing stops you from forging a treaty
in it. Arithmetic is checked for overflow at run time.
