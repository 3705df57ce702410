# Reviews

## 2027-01-09, at 61e22a4
One small bug. I found no panic, and no case that breaks NOTES.md's rules that must always hold.

### Bug: "Press again to go anyway" is on the screen, and the second press doesn't go
- **Input:** `tmp/main --day 4`. Press Enter, ↑, Enter, to meet Fen, and Space until 09:10. Press 2
  for the Air, and at once ←. The screen says "Walking out would end the tune. Press again to go
  anyway." Let the tune play on by itself to 09:11, which takes half a second. People have boarded,
  and the warning is still there. Press ← again.
- **Right answer:** the fiddler goes through to B and the Air falls apart, as happens if the second
  press comes at 09:10. Or else the warning is gone by 09:11. README.md says that "a second press does
  just what the warning on the screen says", and NOTES.md that a warning is on the screen for as long
  as it holds.
- **What it did:** the fiddler stepped to the next seat in C, beside a newcomer with a guitar. The
  warning vanished, and the tune played on. Leaving now takes a walk to the end and two more presses,
  while the clock runs.
- **How often:** 81 of 3,483 such delayed presses of ← or →, on the mornings of days 1 to 30. It's
  also there going east: on day 10, open the same way, play the Air at 09:10, and press → three times.

### For the owner to decide
"The trio" is Enter, ↑, Enter, →, Enter, →, Enter on day 2.
1. **Some listeners still leave before the last note,** though the ticket says that everyone stays.
   This is the open question in NOTES.md. After the trio, press 2 at 09:25. Joy, who is due in Midford
   at 09:31, hears four of the five minutes, gets off and doesn't learn the Air. Nothing is said before
   or after. For the tests' busker on days 1 to 200, that's 938 of 20,028 listeners, or about 1 in 21.
   All of them were short of time at the first note.
2. **A tune can cost you the gig, with no warning.** On day 2, meet Ali, book F at 09:30, and then meet
   Ned and Joy. At 09:25 the screen says both "Press 1 for the Polka" and "Get off at Midford by 09:28".
   Press 1. In two seconds the tune has run on to 09:29, and "You can no longer make it". w stops at
   such a minute, but a tune doesn't. Rule 12 has a like gap: a tune that's still playing at the gig's
   minute keeps the offered ones from beginning, and starting it gives no warning either.
3. **A musician won't join you at the last minute, even when you're going their way.** On day 2, meet
   Ali, book F at 09:30, and invite Ali at 09:28, when you both have to get off. The answer is "Sorry,
   I can't stop. I'd miss the gig". NOTES.md has this rule, but SPEC.md says that musicians follow if
   they can still be on time.
4. **All seven tunes may not be possible on every day,** as README.md says. A random search that books
   no gigs played all seven on 199 of days 1 to 200. It didn't on day 4, which doesn't show that
   nobody could.

### What I tried
- The built program in a real terminal: every page; Ctrl-Z and a resize during a tune; sizes from 1x1
  to 500x200; 200 arrows at once on the gig page; Ctrl-C; a hangup; no terminal; bad values of `--day`;
  and the last day number, played out and on into the next.
- The tests' referee on 90 more whole days, with days 100 to 129 played three ways: booking gigs, among
  seasoned musicians, and by random keys mixed with bookings. It found nothing.
- A second press of ← or → after a tune has played on, which found the bug above.
- Reading the code that isn't proved, and each rule that README.md calls proved beside its claims.

## 2027-01-09, second review, at ff6d3f9
No new bug. The one above is still there, and its first input still shows it.

### For the owner to decide
1. **On some days, nobody could play all seven tunes.** This goes further than point 4 above. On day
   1597, only Ned, Lev and Pip can play the March, and nobody can learn it until they have. However
   they're led, they can never share a carriage for its nine minutes. The game doesn't say so.
   - I listed every place that each musician could be at each minute, from when the fiddler could
     first reach them, for all 9,999 days that the game picks from. The March is impossible on days
     1597, 1762, 3367 and 8382, and the Reel on 2059, 5315, 7672, 7804 and 9406.
   - There may be more, since that lets the fiddler lead everyone at once, and leaves out the Medley.
     A search that books gigs played all seven on 198 of days 1 to 200. It failed on day 4 again, and
     on day 67, which the last review's search won.
2. **The wrong door loses a gig, with no warning.** On day 2, press Enter, ↑, Enter, to meet Ali. Book
   F at 09:30, press w until 09:28, and ↓ to get off. The screen says "Board F by 09:29, which is now".
   Press ↓ again, toward F's train. That boards G, which is nearer, and "You missed the gig". You had to
   walk along the platform first. A move that loses a tune or a follower takes a second press, but
   one that loses the gig doesn't.
3. **A tune can lose a follower, with no warning.** README.md only names waiting and meeting. After
   the trio, invite Joy and wait until 09:26. The screen says "Press 2 for the Air". Press it, and Joy
   has gone within two seconds, while the clock runs by itself. Her row did say "3m with you".

### What I tried
- The pages that the tests' referee leaves to fixed cases. A separate checker, with its own route
  search, read the screen after each of 1.1 million keys and ticks, on days 300 to 899, at 80x24, 81x25
  and 133x50. It checked the header, the picture's seats, signs and gangways, the guard's calls, the
  map and its stops, the notebook, the tune book, the gig page's numbers, dots and stars, and the
  closing page. Nothing was wrong, and nothing panicked. For musicians in town, it only put bounds on
  the gig page's numbers.
- 157 early gigs that offer two or more new tunes, since README.md says that there may be no time for a
  second. In each there was time for them all, in some order.
- The built program in a real terminal: function, keypad, control and non-ASCII keys; a paste; a key
  held through a tune; Ctrl-Z, `bg` and `fg` during one; NO_COLOR, `LC_ALL=C`, and dumb, vt100 and
  linux terminals; and redirected input and output. Left on the gig page, it takes 3% of a core and 4 MB.
