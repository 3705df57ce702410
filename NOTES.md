# Notes

## Rules that must always hold
1. **A musician only comes with me, or stays for me, while the timetable still offers a way to
   arrive on time,** and to keep any promise. And while it does, they don't let me down.
2. **Nobody is ever late,** or gets left at the wrong station, whatever I do.
3. **Passengers stay with their carriage when a train splits.** Nobody, including me, gets anywhere
   except through a gangway or an open door.
4. **A tune counts only if all its parts stay in one carriage from the first note to the last.** One
   that begins with no warning is finished, so long as I stay in its carriage.
5. **Whoever hears a whole tune learns it,** nobody else does, and nobody forgets one.
6. **A tune only holds those who heard its first note and don't know it,** and only while it's
   playing. Its players stay under rule 1.
7. **Someone in town does what the notebook says,** whatever I do meanwhile. From the first minute
   of a stay, it says either that they're there for the day, or when they'll be back on that
   platform with a new journey.
8. **A musician who has promised is in that carriage at that minute,** whatever I do short of
   calling the gig off or booking again.
9. **If I make each move by the minute shown, I'm at the gig too.** Unless a tune is already
   playing, any tune that the page offered when I booked then begins with no warning.
10. **Choosing a gig only changes the day when I book it or call it off.** Looking at the page
    doesn't, and nor does a refusal.
11. **A step or a tune never costs me a gig that I could have reached,** unless I was warned of that
    and pressed again. What a warning says of the gig is true, counting a tune at its full length.
12. **A second press only acts on a warning that's on the screen,** and does just what that says,
    whoever has come in since.
13. **While I can't see the game, nothing in my day changes,** unless I quit.

## Other rules
These are the ones that neither SPEC.md nor README.md gives.

### Trains and passengers
- Trains are split, joined or exchanged as they arrive. A rare day has no exchange at Midford.
- Carriages never fill up: a crowd stands.
- Passengers walk as fast as I do. Arriving means being on the destination's platform by the
  deadline.
- A musician refuses an invitation if they can't stay where they are for one more minute, even if
  I'm about to go their way. A follower will ride past their stop if they can get back in time, and
  once they leave, has to be invited again.
- After arriving, passengers spend a while in town and set out again with the tunes they've learned,
  unless it's too late to get to the next place that day.

### Tunes
- I know every tune, and lead every one. Its players needn't be following me, and they have to
  finish it, with no substitutes. One that's unfinished at 17:00 doesn't count.
- A tune pauses while another page is open.
- A listener needn't be a musician, or have been met. They stay past their stop or their change for
  as long as they can, and aren't held again if they leave and come back.
- Listeners go their own way from the last note, or from the minute when the tune is found to have
  lost a player. If I walk out, they're free to move as I do. They never say goodbye.
- Each part other than the fiddle earns a coin for each listener who didn't know the tune, and ten
  more the first time that the tune is played.

### Gigs
- The last gig is at 16:45. One that I can't reach in time is a dot, which can't be chosen and never
  has a star. The page opens on the booked gig if I can still reach it, and otherwise on the
  earliest that I can.
- Someone in town counts with the journey that they begin on their return, so someone who is there
  for the day can't come.
- Booking drops any earlier promises, and calling off frees everybody. Both take no time, and return
  to the railway. Both are refused during a tune. After a refusal, the page stays open and says why.
- Someone who is met after a booking, or only then becomes able to come, joins only if I book again.
  The page lists the booked promises and tunes apart from what asking afresh would give.
- Left alone, a musician who has promised goes there in the fewest moves, each as late as it can be.
  They ride past their stop if they must, and don't go into town on the way.
- Invitations, the warnings and w all count a promise. A refusal, warning or goodbye names the gig
  if the deadline alone would have let them come, or stay longer.
- Once the last minute for my next move has passed, the railway page shows a longer way if there is
  one. w stops at that minute and at the gig's, and another w goes on past it.
- At the gig's minute, those who promised are named if I'm in the carriage. Otherwise I'm told that
  I missed it.

### Warnings
- One warning gives all the costs, and one second press accepts them. It's on the screen for as long
  as it holds, and opening another page cancels it. Going or playing anyway leaves any booking and
  its promises as they are.
- If a tune has played on since the first press, and the step would now lose the gig or a follower
  that wasn't mentioned, the warning loses its "Press again to go anyway." The next press gives it
  again, with all the costs.
- A step that would lose the gig says "You would miss the gig from there." Followers who would miss
  it too are named after "You".
- A tune that would lose a gig that's within reach says "The Polka would make you miss the gig." In
  the gig's carriage, one that would end after its minute says "The Air would still be playing at
  the gig." Those words follow any about a player who can't finish.
- A tune that would bring a warning isn't suggested, and its number isn't lit. Once begun, it counts
  like any other.

### The screen
- Messages are never cut off. A long run of them covers the list and then the picture.
- A terminal that's too small says "Please enlarge to 80x24. The day is paused.", wrapped to the
  width, in as many rows as fit. "Press q again to give up the day." is above that while it holds.
- At any size, the first q turns to the railway, and its warning replaces the messages and any other
  warning. The second quits, however little of that fits.
- A small terminal drops even Ctrl-Z. A key goes by the terminal's size when the game reads it.
- Enlarging brings back the page, the messages and any warning. A tune goes on from the start of the
  same minute, at its usual pace.
