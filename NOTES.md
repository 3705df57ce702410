# Notes

## Open questions
- **Should a first q in a small terminal leave the page and the messages alone?** It does just what
  it does at full size: it turns to the railway, and its warning replaces the messages and any other
  warning. So that's what enlarging then shows. The game itself is unchanged.
- **Should a second q quit if only the start of its warning fits,** as at 20 by 1? It does, since q
  works as at full size and the warning comes first. Otherwise only Ctrl-C could quit there.

## Rules that must always hold
1. **A musician only comes with me, or stays for me, while the timetable still offers a way to
   arrive on time.** And while it does, they don't let me down.
2. **Nobody is ever late,** or gets left at the wrong station, whatever I do.
3. **A tune counts only if all its parts stay in one carriage from the first note to the last.**
4. **Passengers stay with their carriage when a train splits.** Nobody, including me, gets anywhere
   except through a gangway or an open door.
5. **Whoever hears a whole tune learns it,** nobody else does, and nobody forgets one.
6. **If the notebook says when a musician will be back, they're on that platform at that minute,**
   with a new journey, whatever I do meanwhile.
7. **If it says that they're in town for the day, they stay there.** One of the two is shown from
   the first minute of a stay.
8. **A tune that begins with no warning is finished,** so long as I stay in its carriage.
9. **While I can't see the game, nothing in my day changes,** unless I quit.
10. **A second press only acts on a warning that's on the screen.**

## Other rules
- Trains stand for 5 minutes and run for 10. They're split, joined or exchanged as they arrive.
  Carriages never fill up: a crowd stands. A rare day has no exchange at Midford.
- Passengers walk as fast as the fiddler. Arriving means being on the destination's platform by the
  deadline.
- Left alone, a passenger takes a quickest way. "Can stay" is how long they could stay if they were
  following or playing, and listeners don't wait for the end of a tune.
- A musician refuses an invitation if they can't stay where they are for one more minute, even if
  the fiddler is about to go their way. A follower will ride past their stop if they can get back in
  time, and once they leave, has to be invited again.
- After arriving, passengers spend a while in town and set out again with the tunes they've learned,
  unless it's too late to get to the next place that day.
- A part goes to whoever can stay longest. They needn't be following. Tunes can't be played on a
  platform, and one that's unfinished at 17:00 doesn't count.
- The players who start a tune have to finish it, with no substitutes.
- The fiddler knows every tune, and leads every one.
- Each part other than the fiddle earns a coin for each listener who didn't know the tune, and ten
  more the first time that the tune is played.
- It takes a second press to walk out on a tune, to go where a follower can't, to start a tune that
  a player can't finish, or to quit during a day. Nothing is saved.
- A warning is on the screen for as long as it holds. Opening another page cancels it.
- If a tune has played on since the first press, and the move would now lose a follower who wasn't
  named, the warning is given again.
- Messages are never cut off. A long run of them covers the list and then the picture.
- A tune pauses while another page is open.
- With fewer than 80 columns or 24 rows, the screen says "Please enlarge to 80x24. The day is
  paused.", wrapped to the width, in as many rows as fit. "Press q again to give up the day." is
  above that for as long as it holds.
- Keys other than q and Ctrl-C are then dropped, even Ctrl-Z. A key goes by the terminal's size when
  the game reads it.
- Enlarging brings back the page, the messages and any warning. A tune goes on from the start of the
  same minute, at its usual pace.
