// When gigs are, and the way that the fiddler is shown to one.
import random
import ./testing/samples { opening, timetable_for, with_gig_in_f }
import ./testing/window { down, left }
import ./timetable { clock }

fn times_at(now: Minute) -> Text { gig_times(now).map(time => clock(time)).join(" ") }

test "gigs are at the next eight departures later than now, up to 16:45" {
  expect times_at(4) == "09:00 09:15 09:30 09:45 10:00 10:15 10:30 10:45"
  expect times_at(5) == "09:15 09:30 09:45 10:00 10:15 10:30 10:45 11:00"
  expect clock(469) == "16:44" and times_at(469) == "16:45"
  expect times_at(470) == "" and times_at(closing) == ""
}

// On day 2, C and F are in different trains, which stand at Midford from minute 30 to 35.
test "the way to the other train is by the platform, in the last two minutes" {
  directions = Directions.new(timetable_for(2), Gig { carriage: :f, at: 35 }, 2)
  expect directions.advice(:carriage(:c), 2) == :move(:platform(:midford), 33)
  expect directions.advice(:carriage(:c), 34) == :too_late
  expect directions.advice(:platform(:midford), 31) == :move(:carriage(:f), 34)
  expect directions.advice(:carriage(:f), 32) == :stay
  expect directions.advice(:carriage(:f), 36) == :too_late
}

// A plain version, which spreads forward through the day and counts the moves to each spot.
pub fn plain_moves(timetable: Timetable, start: Spot, now: Minute, gig: Gig) -> Int? {
  if now > gig.at { return none }

  var reached = Map.of_pairs([(start, 0)])
  for minute in now..gig.at {
    for from, moves in copy reached {
      for to in all_spots {
        if can_step(timetable, minute, from, to) {
          reached[to] = min(reached.get(to) else moves + 1, moves + 1)
        }
      }
    }
  }

  reached.get(:carriage(gig.carriage))
}

type Turn = Int where 0 <= it < time_count

test "the advice agrees with a plain search" (
  seed: u32,
  start: Spot,
  now: Minute,
  carriage: Carriage,
  turn: Turn,
) {
  timetable = timetable_for(seed)
  gig = Gig { carriage, at: gig_times(now).get(turn) else now }
  fewest = plain_moves(timetable, start, now, gig)
  match Directions.new(timetable, gig, now).advice(start, now) {
    :too_late => expect fewest is none
    :stay => expect fewest == 0
    :move(to, last) => {
      expect now <= last and can_step(timetable, last, start, to)
      expect fewest is some(moves) and plain_moves(timetable, to, last + 1, gig) == moves - 1
      expect plain_moves(timetable, start, last + 1, gig) != fewest
    }
  }
}

test "making each move by the minute shown, however early, gets there in the fewest moves" (
  seed: u32,
  start: Spot,
  since: Minute,
  carriage: Carriage,
  turn: Turn,
) {
  timetable = timetable_for(seed)
  gig = Gig { carriage, at: gig_times(since).get(turn) else since }
  fewest = plain_moves(timetable, start, since, gig) else return
  directions = Directions.new(timetable, gig, since)
  haste = each(0.0, 0.2, 1.0)
  var spot = start, moves = 0, rng = random.new(seed)
  for now in since..gig.at {
    :move(to, last) = directions.advice(spot, now) else continue
    if now == last or (can_step(timetable, now, spot, to) and rng.chance(haste)) {
      spot = to
      moves += 1
    }
  }

  expect spot == :carriage(carriage) and moves == fewest
}

test "the railway page leads to the gig, where the tune that was offered begins" {
  var window = with_gig_in_f(opening())
  expect window.shows("Ali promises") and window.note_on("Ali").starts_with("◆")
  expect window.shows("Gig: F at 09:30, Midford. Get off at Midford by 09:28.")
  expect window.long_waits("09:28") == "09:00 09:10 09:15 09:25 09:28"
  expect window.shows("Get off at Midford by 09:28, which is now.")

  window.press(down)
  expect window.shows("Board F by 09:29")
  while window.app.seat != 11 { window.press(left) }  // This is F's door.
  window.press(down)
  expect window.time() == "09:30" and window.app.game.fiddler == :carriage(:f)
  expect window.shows("Ali has come as promised, and is following you.")
  expect not window.screen.lower_ascii().contains("gig:")
    and window.note_on("Ali").starts_with("Ali")

  window.press("2")
  expect window.shows("♫ The Heron's Air") and not window.shows("again")
  window.wait_until("09:34")
  expect window.shows("♪ 0/7")
  window.press(" ")
  expect window.shows("♪ 1/7")
}

test "nothing stops the fiddler from missing the gig, and w stops at its minute on a platform" {
  var window = opening()
  window.book("B", "09:15")
  expect window.shows("Walk through to B by 09:14.")
  window.press(down)
  expect window.shows("Board C by 08:59.") and window.long_waits("09:15") == "08:59 09:15"
  expect window.shows("You missed the gig in B at 09:15.") and not window.shows("Gig:")
}
