# Notes

## Open questions
- Should "daily" follow the calendar? We assume not: a day is one meeting, and the next follows at once.
- Should the game end? We assume not: the third treaty earns an epilogue, and the cats go on meeting.

## Rules that must always hold
1. The same pose in the same situation always has the same subtitle.
2. The other cat responds only to the parts of me that she can see.
3. She trusts a signal less each time it proves false, and never less for any other reason.
4. A treaty exists only after we have both signaled assent to the same terms.
5. She never breaks a treaty. It stands until I break it, or we both agree to a new one.
6. However badly I have behaved, I can still make peace.
