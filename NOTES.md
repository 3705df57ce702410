# Notes

## Open questions
None.

## Rules that must always hold
1. **A musician only comes with me, or stays for me, while the timetable still offers a way to
   arrive on time,** and to keep any promise. And while it does, they don't let me down.
2. **Nobody is ever late,** or gets left at the wrong station, whatever I do.
3. **A tune counts only if all its parts stay in one carriage from the first note to the last.**
4. **Passengers stay with their carriage when a train splits.** Nobody, including me, gets anywhere
   except through a gangway or an open door.
5. **Whoever hears a whole tune learns it,** nobody else does, and nobody forgets one.
6. **If the notebook says when a musician will be back, they're on that platform at that minute,**
   with a new journey, whatever I do meanwhile.
7. **If it says that they're in town for the day, they stay there.** One of the two is shown from
   the first minute of a stay.
8. **A tune that begins with no warning is finished,** so long as I stay in its carriage.
9. **While I can't see the game, nothing in my day changes,** unless I quit.
10. **A second press only acts on a warning that's on the screen,** and does just what that says,
    whoever has come in since.
11. **A musician who has promised is in that carriage at that minute,** whatever I do short of
    calling the gig off or booking again.
12. **If I make each move by the minute shown, I'm at the gig too.** Unless a tune is already
    playing, any tune that the page offered then begins with no warning.
13. **Only booking a gig changes the day.** Looking at the page doesn't, and nor does a refusal.
14. **A tune only holds those who heard its first note and don't know it,** and only while it's
    playing. Its players stay under rule 1.
15. **Until I play my first tune, a day goes exactly as it would if listeners never stayed.**
16. **A step or a tune never costs me a gig that I could have reached,** unless I was warned of that
    and pressed again.
17. **What a warning says of the gig is true,** counting a tune at its full length.

## Other rules
- Trains stand for 5 minutes and run for 10. They're split, joined or exchanged as they arrive.
  Carriages never fill up: a crowd stands. A rare day has no exchange at Midford.
- Passengers walk as fast as the fiddler. Arriving means being on the destination's platform by the
  deadline.
- Left alone, a passenger who hasn't promised takes a quickest way. "Can stay" is how long they
  could stay if they were following, playing or listening.
- A musician refuses an invitation if they can't stay where they are for one more minute, even if
  the fiddler is about to go their way. A follower will ride past their stop if they can get back in
  time, and once they leave, has to be invited again.
- After arriving, passengers spend a while in town and set out again with the tunes they've learned,
  unless it's too late to get to the next place that day.
- A part goes to whoever can stay longest. They needn't be following. Tunes can't be played on a
  platform, and one that's unfinished at 17:00 doesn't count.
- The players who start a tune have to finish it, with no substitutes.
- Whoever is in the carriage at a tune's first note and doesn't know it stays to its last note, past
  their stop or their change, whether or not they're a musician or have been met. Someone who has to
  leave isn't held again if they come back. A musician with five tunes knows the Medley.
- A listener leaves rather than be late or miss a gig. They stay for as long as they can, and then
  go without a word and without the tune.
- Listeners go their own way from the last note, or from the minute when the tune is found to have
  lost a player. If I walk out, they're free to move as I do. They don't follow, or say goodbye.
- The fiddler knows every tune, and leads every one.
- Each part other than the fiddle earns a coin for each listener who didn't know the tune, and ten
  more the first time that the tune is played.
- It takes a second press to walk out on a tune, to go where a follower can't, to start a tune that
  a player can't finish, or to quit during a day. Nothing is saved.
- One warning gives all the costs, and one second press accepts them.
- A warning is on the screen for as long as it holds. Opening another page cancels it.
- If a tune has played on since the first press, and the move would now lose the gig or a follower
  that wasn't mentioned, the warning loses its "Press again to go anyway." The next press gives it
  again, with all the costs.
- Messages are never cut off. A long run of them covers the list and then the picture.
- A tune pauses while another page is open.
- With fewer than 80 columns or 24 rows, the screen says "Please enlarge to 80x24. The day is
  paused.", wrapped to the width, in as many rows as fit. "Press q again to give up the day." is
  above that for as long as it holds.
- q then does just what it does at full size. The first turns to the railway, and its warning
  replaces the messages and any other warning. The second quits, however little of that fits.
- Keys other than q and Ctrl-C are then dropped, even Ctrl-Z. A key goes by the terminal's size when
  the game reads it.
- Enlarging brings back the page, the messages and any warning. A tune goes on from the start of the
  same minute, at its usual pace.

### Gigs
- A gig is a carriage at one of the next eight departure times later than now, up to 16:45. Only
  one that I could reach in time can be chosen, and those that offer an unplayed tune have a star.
  One that I can't reach is a dot, and never has a star.
- The page opens on the booked gig if I can still reach it, and otherwise on the earliest that I
  can.
- A musician in the notebook can come exactly when there's a way to be in that carriage at that
  minute, and from there to finish their present journey on time. Someone in town counts from their
  return, with the journey that they then begin. Someone in town for the day can't come.
- A tune is offered if each part has someone who can come, knows it, and can stay to its last note.
- Booking takes a promise from everyone who can come, and drops any earlier ones. Calling off frees
  everybody. Both take no time, and return to the railway.
- Someone who is met after a booking, or only then becomes able to come, joins only if I book again.
  So rule 12 is about the tunes that were offered when Enter was pressed. The page lists those
  promises and tunes apart from what asking afresh would give.
- Booking is refused if nobody can come, and both are refused during a tune. The gig page stays
  open and says why.
- Left alone, a musician who has promised goes there in the fewest moves, each as late as it can be.
  They ride past their stop if they must, and don't go into town on the way.
- Following, invitations, playing, listening, "Can stay", the warnings and w all count a promise. A
  refusal, warning or goodbye names the gig if the deadline alone would have let them come, or stay
  longer.
- The railway page shows my next move on a way with the fewest moves, and the last minute for such a
  way. After that minute it shows a longer way if there is one. w stops at that minute and at the
  gig's, and another w goes on past it.
- A step through a door or a gangway takes a second press if I could reach the gig before it, and
  couldn't after it: "You would miss the gig from there." Followers who would miss it too are named
  after "You". A step that only makes the way longer has no warning, and nor do waiting and meeting.
- While the gig is within my reach, a tune takes a second press if the gig would be out of reach or
  missed at its last note: "The Polka would make you miss the gig." In the gig's carriage, it does
  if its last note would come after the gig's minute: "The Air would still be playing at the gig."
- Those words follow any about a player who can't finish. Such a tune isn't suggested, and its
  number isn't lit, but once begun it counts like any other.
- Going or playing anyway leaves the booking and its promises as they are.
- The promises end at the gig's minute. If I'm in the carriage, those who promised are named, and
  each who can stay another minute follows me. Otherwise I'm told that I missed it.
