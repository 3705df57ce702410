# The Band on the Train

A game for the terminal. You have a fiddle, a day pass and seven tunes, on a railway whose trains
split, join and swap carriages. Meet the passengers, gather musicians who share a tune in one
carriage, and play it before their journeys take them apart. Those who don't know a tune stay to
hear it out, if they can spare the time. Whoever hears it all learns it, and a musician with five
tunes can play the last one, the Medley. Try to play all seven by 17:00, though a few days, such as
1597, don't allow all seven. If the players you need are on different trains, book a gig, and
they'll meet you in a carriage.

```
 09:12  At Alder Jn, leaving 09:15 for Midford                   ♪ 2/7  28 coins
╭ A to Sandmouth ─╮ ╭ B to Eastwick ──╮ ╭ C to Eastwick ──╮ ╭ D to Saltby ────╮
│(o) (o) (♪) ░░░  ╰─╯░░░ ░░░ ░░░ ░░░  ╰─╯(o) Ali Ned ░░░  ╰─╯░░░ ░░░ (o) (o)  │
│                                                   @                         ▶
│  ░░░ (o) ░░░ ░░░╭─╮  ░░░ ░░░ ░░░ ░░░╭─╮  ░░░ (o) Joy (o)╭─╮  ░░░ ░░░ ░░░ ░░░│
╰─────┤   ├───────╯▁╰─────┤   ├───────╯▁╰─────┤   ├───────╯▁╰─────┤   ├───────╯
  6 here      1✓    2✓  3   4     5    6     7      Going to  by    Can stay
  Ali cello   Polka Air                             Crow Jn   11:46 2h+ with you
  Ned whistle Polka Air           Reel              Eastwick  10:06 47m with you
▸ Joy guitar  Polka Air                             Midford   09:31 17m with you
```

## Running it
It needs a UTF-8 terminal of at least 80 by 24. In a smaller one the day is paused, and only q and
Ctrl-C work. A day isn't saved.

    stet build
    tmp/main            # a random day
    tmp/main --day 2    # the same trains and passengers every time

| Key | What it does |
|-|-|
| ← → | Walk to the next person or door. Crossing a gangway takes a minute. |
| ↑ ↓ | Get off, or board the train on that side of the platform. That takes a minute. |
| Enter | Meet someone, which takes a minute. After that, invite them or let them go. |
| 1 to 7 | Play a tune. It runs by itself, but otherwise the clock waits for you. |
| Space, w | Wait a minute, or until something happens. |
| t, m, n | See the tunes and their parts, the map and timetable, or the musicians you've met. |
| g | See the gigs. There, the arrows choose one, Enter books it and x calls it off. |
| ?, q | See the instructions, or quit. |

A gig is a carriage at one of the next eight departures. Its page shows who in your notebook can
come to each, with a ★ if they could play a tune that you haven't. When you book, they promise to be
there, and the notebook marks them with a ◆. The railway page then shows your next move:

```
Gig: F at 09:30, Midford. Get off at Midford by 09:28.
```

A step or a tune that would cost you the gig gives a warning, and takes a second press. So does a
tune that would still be playing at the gig. Waiting and meeting someone take one press, and can
lose you the gig or a follower with no warning. A follower who isn't playing may also have to leave
during a tune, with no warning, so keep an eye on "Can stay".

## What's proved
For every day, and whatever the player does:

**The railway**
- Every carriage leaves from the station where it arrived, for one in the next column of the map.
  No two share a place on a track, and no train has a gap.
- There's a gangway between neighbors in a train, and nowhere else. Doors are open, both ways, for
  just the five minutes in each fifteen that a train stands.
- Nobody moves except through those, including you. So a split leaves people in their carriage, and
  the only way to another station is to ride there.

**The passengers**
- A follower comes with you exactly when they could still arrive on time from there, and keep any
  promise to be at a gig. They only leave if they couldn't, or if you let them go.
- While you play a tune, its players and listeners stay by the same rule, a minute at a time. A
  listener is anyone who has been there since the first note and doesn't know the tune.
- Everyone else takes a quickest way, unless they've promised to be at a gig.
- Nobody is late. A journey keeps its destination and its deadline, and only ends there, in time.
- The minutes under "Can stay" are exact: the passenger could stay that long, and no longer, and
  still keep any promise and be on time. They may go sooner unless following, playing or listening.
- The time of someone's return from town is exact: they stay there until that minute, and are then
  on its platform with a journey. If there's no such time, they stay all day.

**The tunes**
- A tune can start exactly when you're aboard, aren't playing, and have met someone there for each
  part who knows it. Each part goes to whoever can stay longest. It counts exactly when you and
  those players are in that carriage for every minute of it.
- A tune that begins at the first press counts, so long as you stay in the carriage. One with a
  player who can't stay to its end never does. It takes a second press exactly when it has such a
  player, or would cost you the gig or run past the gig's minute.
- A tune only holds its players and listeners, and only while it's playing and you stay. Anyone else
  who isn't following you moves just as they would with no tune. Listening makes nobody a follower.
- If a tune counts, it's learned by each listener who at its first note could stay for all of it.
- A tune that counts is learned by those who were there throughout. Nobody else learns it, except
  that five different tunes give a musician the Medley, and nobody forgets one.

**Gigs**
- A gig on the page can be booked exactly when no tune is playing, you could reach it, and someone
  can come. Booking and calling off change nothing but the booking. A refusal changes nothing.
- Those who promise are just the musicians you've met who have a way to be there, and from there to
  arrive on time. Someone in town counts from their return. A tune is offered exactly when each part
  has one of them who knows it and could stay to its last note.
- Unless you call it off or book again, everyone who promised is in that carriage at that minute,
  and the promises then end. If you're there, each who can stay another minute follows you.
- If you're there at that minute and no tune is playing, you can begin any one of the tunes that
  were offered when you booked, and its players have time to finish it. There may be no time for a
  second tune, or for a late start.
- Your next move to the gig is on a way with the fewest moves, and its time is the last minute for
  such a way. Making it by then keeps the gig in reach. "You can no longer make it" applies exactly
  when there's no way, and "You need only stay here" exactly when you're in the gig's carriage.
- If the gig is within your reach and a tune begins at the first press, the gig is still within
  reach at its last note, which comes no later than the gig's minute.

**Steps through a door or a gangway**
- A step only ends a tune, loses a follower or puts the gig out of reach after a warning about that
  step, which covered each of those costs. A step that costs none of them is never held up.
- A step counts as costing the gig exactly when you can reach it now, and couldn't afterward.
- After a warning, the next press takes you through that gangway or off the train, wherever anyone
  is sitting, so long as the step still costs something and no more than you were told. A second
  press to board is only tested.

**Quitting**
- q quits at once at 08:55 or 17:00. In between, it quits if you've been warned about quitting, and
  otherwise warns you and changes nothing in the game. That the two presses have to come in a row is
  only tested. Ctrl-C quits with no warning.

The proofs cover the rules, and not the keys, the screen or the score. So for "Can stay", a return
from town, your next move and the warnings, it's proved that they're worked out correctly, and only
tested that the screen shows that answer. The proofs don't rule out a crash either: indexes and the
like are checked as the game runs.

## What's only tested
- The keys and the screen. After each key of whole days of play, both random and keen, a test checks
  where the arrows led, the rows of the list with their "Can stay" times, the tunes on offer, the
  warnings and goodbyes, the news of the Medley and the coins. The picture, the map, the guard's
  calls and the other pages have fixed cases.
- The gig page: its eight times, where the arrows lead, its stars, and that sixteen musicians fit.
- The words about a gig, and where w stops for one. A player books gigs all day and goes by the
  moves on the screen, which are compared with a plain search. That player is always there in time.
- That a second press does just what the warning on the screen says, even if a tune has played on,
  and that every message can be read with a band of any size.
- The words of a warning about the gig, and which tunes are suggested. Another player strays on the
  way to each gig, and its steps, tunes and warnings are compared with a plain search. The lit
  numbers have fixed cases.
- The pause in a small terminal. Under random keys, waits and resizes, a game is compared with one
  that stays at full size, and gets only q from the time that the other was small.
- How the notebook words a return from town, as "until" a time or "for the day". Over whole days,
  each musician's row is compared with what they go on to do.
- That a day with no tune goes as it did before listeners stayed. Five days of random moves,
  invitations and gigs are compared with a record of where everyone was at each minute.
- That trains do split, join and trade carriages, and how long people's visits and deadlines are.
- The difficulty. On days 1 to 30, a player who never plans ahead gets at least four tunes, and
  seldom all seven. Nothing checks which days allow all seven.
