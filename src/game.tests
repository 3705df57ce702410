// Where a day's people go, and who follows the fiddler. The helpers at the top are shared with
// other tests, and are here because no other file may set a Game's fields.
import random
import ./gig { gig_times }
import ./testing/samples { musician, rider }
import ./timetable { Carriage, Station }
import ./walking { all_spots }

// On day 1, A to D run as one train from minute 15. They stand at Midford from 30, and split at
// Crow at 45, where A and B go on to Sandmouth, and C and D to Eastwick.
pub fn staged(now: Minute, fiddler: Carriage, take passengers: List<Passenger>) -> Game {
  Game { planner: Game.new(1).planner, passengers, fiddler: :carriage(fiddler), now }
}

pub fn everyone_met(day: u32) -> Game {
  var game = Game.new(day)
  for edit passenger in game.passengers { passenger.is_met = true }
  game
}

// Every musician is one tune short of the medley.
pub fn seasoned(day: u32) -> Game {
  var game = Game.new(day)
  for id, passenger in copy game.passengers {
    if passenger.instrument is not none {
      game.passengers[id].tunes =
        Tune.all.filter(tune => (Int(tune) + id) % 6 < 4 and tune != :medley)
    }
  }

  game
}

pub fn wait_until(edit game: Game, minute: Minute) {
  while game.now < minute { game.pass_minute(game.fiddler) }
}

test "someone knows every part of every tune but the medley" (day: u32) {
  game = Game.new(day)
  for tune in Tune.all.filter(tune => tune != :medley) {
    for part in tune.parts() {
      expect game.passengers.any(each => each.instrument == part and each.tunes.has(tune))
    }
  }
}

test "the fiddler stays with a carriage as its train joins and splits" {
  var game = Game.new(1)
  game.pass_minute(:carriage(:c))
  wait_until(edit game, 60)
  expect game.fiddler == :carriage(:c)
  expect game.fiddler.station(game.timetable(), 60) == game.timetable().bound_for(:c, 0)
}

test "the trains are busy all day" {
  var game = Game.new(u32(each(1..=20)))
  for hour in 0..8 {
    wait_until(edit game, hour * 60 + 37)
    expect game.passengers.count(each => each.travel.spot() is some(:carriage(_))) >= 10
  }
}

test "everyone has arrived by the end of the day" (day: u32) {
  var game = Game.new(day)
  wait_until(edit game, closing)
  expect game.is_over() and not game.can_go_to(game.fiddler)
  for passenger in game.passengers {
    expect match passenger.travel.whereabouts {
      :traveling(spot, journey) => spot == :platform(journey.to)
      :in_town(_) => true
    }
  }
}

test "passengers stay with their own carriages when the train splits" {
  var game = staged(40, :b, [rider(:b, :sandmouth, 61), rider(:c, :eastwick, 61)])
  wait_until(edit game, 60)
  expect game.passengers[0].is_at(:carriage(:b)) and game.passengers[1].is_at(:carriage(:c))
  expect game.passengers.map(each => each.travel.spot()?.station(game.timetable(), 60))
    == [some(Station.sandmouth), some(Station.eastwick)]
}

test "a follower rides the wrong half of a train only if the next hour's will do" {
  due = each(120, 121)
  var game = staged(40, :c, [musician(:c, :eastwick, due)])
  game.invite(0)
  game.pass_minute(:carriage(:b))
  expect game.passengers[0].is_at(:carriage(:b))

  wait_until(edit game, 55)
  expect game.passengers[0].is_following == (due == 121)
  expect game.passengers[0].is_at(:carriage(:b)) == (due == 121)
}

test "a follower changes to the other train only with time to come back" {
  due = each(61, 200)
  var game = staged(33, :c, [musician(:c, :eastwick, due)])
  game.invite(0)
  game.pass_minute(:platform(:midford))
  game.pass_minute(:carriage(:f))
  expect game.passengers[0].is_at(:carriage(:f)) == (due == 200)
}

test "an invitation is refused without an instrument, or a minute to spare" {
  var game = staged(30, :c, [rider(:c, :midford, 200), musician(:c, :midford, 31)])
  expect game.invite(0) fails :not_a_musician
  expect game.invite(1) fails :no_time
  expect game.followers().is_empty()
}

// Wanders, invites and books gigs all day, but plays nothing. Returns a checksum of where everyone
// was at each minute, and of who was following.
fn silent_day(day: u32) -> Int {
  var game = everyone_met(day), rng = random.new(day), sum = 0
  while not game.is_over() {
    if rng.choice(game.people_at(game.fiddler)) is some(id) and rng.chance(0.2) {
      game.invite(id) catch _ {}
    }

    if rng.chance(0.02) and rng.choice(gig_times(game.now)) is some(at) {
      game.book(Gig { carriage: Carriage.all[rng.below(8)], at }) catch _ {}
    }

    steps = all_spots.filter(spot => game.can_go_to(spot))
    game.pass_minute(if rng.chance(0.3) { steps[rng.below(steps.size)] } else { game.fiddler })
    for passenger in game.passengers {
      place = passenger.travel.spot()?.number() else all_spots.size
      sum = (sum * 37 + place * 2 + Int(passenger.is_following)) % 1_000_000_007
    }
  }

  sum
}

// These were recorded before listeners stayed for tunes.
test "a day with no tune goes as it always did" {
  expect [1, 2, 3, 4, 5].map(day => silent_day(u32(day)))
    == [237621474, 282297579, 493117139, 176118059, 205532791]
}
