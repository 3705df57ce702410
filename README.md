# The Band on the Train

This is a game for the terminal. You have a fiddle, a day pass and seven tunes, on a railway whose
trains split, join and swap carriages. Every tune needs a band, so you meet the passengers, gather
musicians who share a tune in one carriage, and play it before their journeys take them apart.

Try to play all seven tunes by 17:00. A few days, such as day 1597, don't allow all seven.

## Running it
You need Stet, and a UTF-8 terminal of at least 80 by 24.

    stet build
    tmp/main            # a random day
    tmp/main --day 2    # the same trains and passengers every time

In a smaller terminal the day is paused, and only q and Ctrl-C work. A day isn't saved.

## Your first tune
Start `tmp/main --day 2`, which opens on the title page.

1. Press Enter to begin. It's 08:55, and you're on the platform at Saltby.
2. Press ↑ to board carriage C. You're now beside someone with a cello.
3. Press Enter to meet them. The screen then looks like this:

```
 08:57  At Saltby, leaving 09:00 for Alder Jn                     ♪ 0/7  0 coins
 "                           ♣♣    ,   "╭ C to Eastwick ──╮ ╭ D to Saltby ────╮
           "        ♣♣       "        , │(o) Ali (♪) ░░░  ╰─╯░░░ ░░░ (o) (o)  │"
═══╪═══╪═══╪═══╪═══╪═══╪═══╪═══╪═══╪═══╪│     @                               ▶╪
  ,        ♠                            │  ░░░ ░░░ (♪) (o)╭─╮  ░░░ ░░░ ░░░ ░░░│
▁▁▁▁▁▁▁▁▁▁▁▁▁▁▁▁▁▁▁▁▁▁▁▁▁▁▁▁▁▁▁▁▁▁▁▁▁▁▁▁╰─────┤   ├───────╯▁╰─────┤   ├───────╯▁



▔▔▔▔▔▔▔▔▔▔▔▔▔▔▔▔▔▔▔▔▔▔▔▔▔▔▔▔▔▔▔▔▔▔▔▔▔▔▔▔▔▔▔▔▔▔▔▔▔▔▔▔▔▔▔▔▔▔▔▔▔▔▔▔▔▔▔▔▔▔▔▔▔▔▔▔▔▔▔▔
            ,         ,         "                           ,   "             ♣♣
═══╪═══╪═══╪═══╪═══╪═══╪═══╪═══╪═══╪═══╪═══╪═══╪═══╪═══╪═══╪═══╪═══╪═══╪═══╪═══╪
  ,   "           *                                       ♠   ♣ *
                ♣                                ♠   ♣  ♣        "
  5 here      1     2   3   4     5    6     7      Going to  by    Can stay
  A passenger
▸ Ali cello         Air                             Crow Jn   11:46 2h+
  Someone with a whistle
  Someone with a guitar
  A passenger

“I'm Ali. I play the Air on the cello. I have to be in Crow Jn by 11:46, for an
auction.” Press 2 for the Air.
←→↑↓ walk  Enter invite  Space/w wait  t tunes  m map  n notes  g gigs  ? help
```

You are the @. A stranger is (♪) if they have an instrument, and (o) if they don't. The list under
the picture has everyone in your carriage, and its ▸ marks whoever you're beside.

4. Press 2 to play the Air with Ali. It plays by itself for about two seconds, while the train
   sets off. At 09:02 the screen says:

```
Next stop Alder Jn, where we join up with A and B. Applause for the Air! 4
listeners have learned it, and the hat takes 14 coins.
```

## How to play
The clock waits for you, except while a tune is playing.

| Key | What it does |
|-|-|
| ← → | Walk to the next person or door. Crossing a gangway takes a minute. |
| ↑ ↓ | Get off, or board the train on that side of the platform. That takes a minute. |
| Enter | Meet someone, which takes a minute. After that, invite them or let them go. |
| 1 to 7 | Play a tune. Its number lights up above the list when its band is ready. |
| Space, w | Wait a minute, or until something happens. |
| t, m, n | See the tunes and their parts, the map and timetable, or your notebook of musicians. |
| g | See the gigs. There, the arrows choose one, Enter books it and x calls it off. |
| ?, q | See the instructions, or quit. |

**Gathering a band.** A musician whom you invite follows you for as long as they can still arrive on
time. "Can stay" in the list says how long someone could stay where they are. They may go sooner
unless they're following you, playing or listening.

**Teaching tunes.** Anyone who is there for the first note and doesn't know the tune is a listener.
Listeners stay to the end if they can spare the time, and whoever hears it all learns it. A musician
with five different tunes can play the last one, the Medley.

**Booking a gig.** If the players you need are on different trains, book a gig, which is a carriage
at one of the next eight departures. Its page shows who in your notebook can come to each, with a ★
if they could play a tune that you haven't. When you book, they promise to be there, and the
notebook marks them with a ◆. The railway page then shows your next move:

```
Gig: F at 09:30, Midford. Get off at Midford by 09:28.
```

**Warnings.** These give a warning, and take a second press:
- a step through a door or a gangway that would end a tune, or lose a follower or the gig
- a tune that a player can't finish, or that would lose the gig or still be playing at its minute
- q, once the day has begun and until it's over

Waiting and meeting someone take one press, and can lose you the gig or a follower with no warning.
A follower who isn't playing may also have to leave during a tune, so keep an eye on "Can stay".

## What's proved
Stet's prover shows that these rules hold on every day, whatever you do. The proofs have two limits:
- They cover the rules, and not the keys, the screen or the score. For example, it's proved that
  "Can stay", a return from town, your next move and the warnings are worked out correctly. It's
  only tested that the screen shows those answers.
- They don't rule out a crash. Indexes and the like are checked as the game runs.

### The railway
**The trains could really run.** Every carriage leaves from the station where it arrived, for one in
the next column of the map. No two share a place on a track, and no train has a gap.

**Everyone needs a gangway or an open door,** including you. There's a gangway between neighbors in
a train, and nowhere else. Doors are open, both ways, for just the five minutes in each fifteen that
a train stands. So a split leaves people in their carriage, and the only way to another station is
to ride there.

### The passengers
**Nobody is late.** A journey keeps its destination and its deadline, and only ends there, in time.

**People stay with you exactly when they can afford to.** A follower comes with you if they could
still arrive on time from there, and keep any promise. They only leave if they couldn't, or if you
let them go. While you play a tune, its players and listeners stay by the same rule, a minute at a
time. Everyone else takes a quickest way, unless they've promised to be at a gig.

**"Can stay" is exact.** The passenger could stay that long, and no longer, and still keep any
promise and be on time.

**A return from town is exact.** Someone in town stays there until the minute that's given, and is
then on its platform with a journey. If no minute is given, they stay all day.

### The tunes
**A tune needs a band.** It can start exactly when you're aboard, aren't playing, and have met
someone there for each part who knows it. Each part goes to whoever can stay longest.

**A tune counts exactly when the band stays together.** You and those players have to be in that
carriage for every minute of it. If it begins at the first press and you stay, it counts. If it has
a player who can't stay to its end, it never does.

**A tune only holds its players and listeners,** and only while it's playing and you stay. Anyone
else who isn't following you moves just as they would with no tune. Listening makes nobody a
follower.

**A tune that counts is learned by those who were there throughout.** That includes each listener
who at its first note could stay for all of it. Nobody learns a tune in any other way, except that
five different tunes give a musician the Medley. Nobody forgets one.

### Gigs
**You can book any gig that could take place.** A gig on the page can be booked exactly when no tune
is playing, you could reach it, and someone can come. Booking and calling off change nothing but the
booking, and a refusal changes nothing.

**The offer is exact.** Those who promise are just the musicians you've met who have a way to be
there, and from there to arrive on time. Someone in town counts from their return. A tune is offered
exactly when each part has one of them who knows it and could stay to its last note.

**Promises are kept.** Unless you call the gig off or book again, everyone who promised is in that
carriage at that minute, and the promises then end. If you're there, each who can stay another
minute follows you.

**You can play what was offered.** If you're there at that minute and no tune is playing, you can
begin any one of the tunes that were offered when you booked, and its players have time to finish
it. There may be no time for a second tune, or for a late start.

**The directions get you there.** Your next move is on a way with the fewest moves, and its time is
the last minute for such a way. Making it by then keeps the gig in reach. "You can no longer make
it" applies exactly when there's no way, and "You need only stay here" exactly when you're in the
gig's carriage.

### Warnings
**No step costs you anything without a warning.** A step only ends a tune, loses a follower or puts
the gig out of reach after a warning about that step, which covered each of those costs. It counts
as costing the gig exactly when you can reach the gig now, and couldn't afterward. A step that costs
none of them is never held up.

**A second press takes the step.** After a warning, the next press takes you through that gangway or
off the train, wherever anyone is sitting. That's so long as the step still costs something, and no
more than you were told. A second press to board is only tested.

**A tune takes a second press exactly when it's risky.** That's when it has a player who can't stay
to its end, or would cost you the gig or run past the gig's minute. If the gig is within your reach
and a tune begins at the first press, the gig is still within reach at its last note, which comes no
later than the gig's minute.

**q warns before it gives up a day.** It quits at once at 08:55 or 17:00. In between, it quits if
you've been warned about quitting, and otherwise warns you and changes nothing in the game. That the
two presses have to come in a row is only tested. Ctrl-C quits with no warning.

## What's only tested
**The keys and the screen.** Test players play whole days, at random or keenly, and a referee looks
at every key. It checks where the arrows led, the list with its "Can stay" times, the suggested
tunes, the warnings and goodbyes, the news of the Medley and the coins. The picture, the map, the
guard's calls, the lit numbers, the other pages and the example above have fixed cases.

**Gigs on the screen.** Tests check the gig page's eight times, its stars, where its arrows lead,
and that sixteen musicians fit. One player books gigs all day and goes by the moves on the screen,
which are compared with a plain search. That player is always there in time. The words about a gig
are checked too, and so is where w stops for one.

**The words of the warnings.** Tests check that a second press does just what the screen says, even
if a tune has played on. Another player strays on the way to each gig, and its steps, tunes and
warnings are compared with a plain search. Every message can be read with a band of any size.

**The pause in a small terminal.** A game is given random keys, waits and resizes. It's compared
with one that stays at full size, and gets only q from the time that the other was small.

**The notebook.** It words a stay in town as "until" a time or "for the day". Over whole days, each
musician's row is compared with what they go on to do.

**The shape of a day.** Tests check that trains do split, join and trade carriages, and how long
people's visits and deadlines are. Five days of random moves, invitations and gigs, with no tune,
are compared with a record of where everyone was at each minute.

**The difficulty.** On days 1 to 30, a player who never plans ahead gets at least four tunes, and
seldom all seven. Nothing checks which days allow all seven.

## Changing the game
AGENTS.md says where the code and its tests are, and NOTES.md has the finer rules. These two
commands run the proofs and the tests:

    stet prove --thorough
    stet test --thorough --scripts
