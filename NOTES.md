# Notes

## Open questions
- **Should all seven tunes be possible on every day?** Days are drawn without checking. A search that
  sees the future plays all seven on 298 of days 1 to 300. It finds no March on day 177 and no Waltz
  on day 277, which doesn't show that there's none. The alternative is to draw such days again.
- **Should a musician with "0m" accept an invitation?** They refuse, even if the fiddler is about to
  go their way. The spec could mean that they accept whenever there's a move that they could share.
- **Should trains trade carriages at Midford on every day?** About one day in 10,000 has no trade,
  the first being day 17749. Its trains still split and join at the two junctions.
- **Should the game pause while the terminal is too small?** Keys still act and a tune plays on,
  unseen behind "Please enlarge", so a few presses of Space can miss a train.

## Rules that must always hold
1. **A musician only comes with me, or stays for me, while the timetable still offers a way to
   arrive on time.** And while it does, they don't let me down.
2. **Nobody is ever late,** or gets left at the wrong station, whatever I do.
3. **A tune counts only if all its parts stay in one carriage from the first note to the last.**
4. **Passengers stay with their carriage when a train splits.** Nobody, including me, gets anywhere
   except through a gangway or an open door.
5. **Whoever hears a whole tune learns it,** nobody else does, and nobody forgets one.
6. **If the notebook says when a musician will be back, they're on that platform at that minute,**
   with a new journey, whatever I do meanwhile.
7. **If it says that they're in town for the day, they stay there.** One of the two is shown from
   the first minute of a stay.
8. **A tune that begins with no warning is finished,** so long as I stay in its carriage.

## Other rules
- Trains stand for 5 minutes and run for 10. They're split, joined or exchanged as they arrive.
  Carriages never fill up: a crowd stands.
- Passengers walk as fast as the fiddler. Arriving means being on the destination's platform by the
  deadline.
- Left alone, a passenger takes a quickest way. "Can stay" is how long they could stay if they were
  following or playing, and listeners don't wait for the end of a tune.
- A musician refuses an invitation if they can't stay where they are for one more minute. A follower
  will ride past their stop if they can get back in time, and once they leave, has to be invited
  again.
- After arriving, passengers spend a while in town and set out again with the tunes they've learned,
  unless it's too late to get to the next place that day.
- A part goes to whoever can stay longest. They needn't be following. Tunes can't be played on a
  platform, and one that's unfinished at 17:00 doesn't count.
- The players who start a tune have to finish it, with no substitutes.
- The fiddler knows every tune, and leads every one.
- Each part other than the fiddle earns a coin for each listener who didn't know the tune, and ten
  more the first time that the tune is played.
- It takes a second press to walk out on a tune, to go where a follower can't, to start a tune that
  a player can't finish, or to quit during a day. Nothing is saved.
- A warning is on the screen for as long as it holds. Opening another page cancels it.
- If a tune has played on since the first press, and the move would now lose a follower who wasn't
  named, the warning is given again.
- Messages are never cut off. A long run of them covers the list and then the picture.
- A tune pauses while another page is open.
