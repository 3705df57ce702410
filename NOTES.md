# Notes

## Open questions
- Does a tune count if another musician could take over a part that walks out? Here it doesn't: the
  players who start a tune have to finish it.
- Must the fiddler learn tunes too? Here the fiddler knows them all, and leads every one.

## Rules that must always hold
1. **A musician only comes with me, or stays for me, while the timetable still offers a way to
   arrive on time.** And while it does, they don't let me down.
2. **Nobody is ever late,** or gets left at the wrong station, whatever I do.
3. **A tune counts only if all its parts stay in one carriage from the first note to the last.**
4. **Passengers stay with their carriage when a train splits.** Nobody, including me, gets anywhere
   except through a gangway or an open door.
5. **Whoever hears a whole tune learns it,** nobody else does, and nobody forgets one.
