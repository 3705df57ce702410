# Reviews

## 2027-01-09, at 61e22a4
One small bug. I found no panic, and no case that breaks NOTES.md's rules that must always hold.

### Bug: "Press again to go anyway" is on the screen, and the second press doesn't go
- **Input:** `tmp/main --day 4`. Press Enter, ↑, Enter, to meet Fen, and Space until 09:10. Press 2
  for the Air, and at once ←. The screen says "Walking out would end the tune. Press again to go
  anyway." Let the tune play on by itself to 09:11, which takes half a second. People have boarded,
  and the warning is still there. Press ← again.
- **Right answer:** the fiddler goes through to B and the Air falls apart, as happens if the second
  press comes at 09:10. Or else the warning is gone by 09:11. README.md says that "a second press does
  just what the warning on the screen says", and NOTES.md that a warning is on the screen for as long
  as it holds.
- **What it did:** the fiddler stepped to the next seat in C, beside a newcomer with a guitar. The
  warning vanished, and the tune played on. Leaving now takes a walk to the end and two more presses,
  while the clock runs.
- **How often:** 81 of 3,483 such delayed presses of ← or →, on the mornings of days 1 to 30. It's
  also there going east: on day 10, open the same way, play the Air at 09:10, and press → three times.

### For the owner to decide
"The trio" is Enter, ↑, Enter, →, Enter, →, Enter on day 2.
1. **Some listeners still leave before the last note,** though the ticket says that everyone stays.
   This is the open question in NOTES.md. After the trio, press 2 at 09:25. Joy, who is due in Midford
   at 09:31, hears four of the five minutes, gets off and doesn't learn the Air. Nothing is said before
   or after. For the tests' busker on days 1 to 200, that's 938 of 20,028 listeners, or about 1 in 21.
   All of them were short of time at the first note.
2. **A tune can cost you the gig, with no warning.** On day 2, meet Ali, book F at 09:30, and then meet
   Ned and Joy. At 09:25 the screen says both "Press 1 for the Polka" and "Get off at Midford by 09:28".
   Press 1. In two seconds the tune has run on to 09:29, and "You can no longer make it". w stops at
   such a minute, but a tune doesn't. Rule 12 has a like gap: a tune that's still playing at the gig's
   minute keeps the offered ones from beginning, and starting it gives no warning either.
3. **A musician won't join you at the last minute, even when you're going their way.** On day 2, meet
   Ali, book F at 09:30, and invite Ali at 09:28, when you both have to get off. The answer is "Sorry,
   I can't stop. I'd miss the gig". NOTES.md has this rule, but SPEC.md says that musicians follow if
   they can still be on time.
4. **All seven tunes may not be possible on every day,** as README.md says. A random search that books
   no gigs played all seven on 199 of days 1 to 200. It didn't on day 4, which doesn't show that
   nobody could.

### What I tried
- The built program in a real terminal: every page; Ctrl-Z and a resize during a tune; sizes from 1x1
  to 500x200; 200 arrows at once on the gig page; Ctrl-C; a hangup; no terminal; bad values of `--day`;
  and the last day number, played out and on into the next.
- The tests' referee on 90 more whole days, with days 100 to 129 played three ways: booking gigs, among
  seasoned musicians, and by random keys mixed with bookings. It found nothing.
- A second press of ← or → after a tune has played on, which found the bug above.
- Reading the code that isn't proved, and each rule that README.md calls proved beside its claims.
