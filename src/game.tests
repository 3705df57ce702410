import ./testing/samples { musician, rider }
import ./timetable { Carriage, Station }

// On day 1, A to D run as one train from minute 15. They stand at Midford from 30, and split at
// Crow at 45, where A and B go on to Sandmouth, and C and D to Eastwick.
pub fn staged(now: Minute, fiddler: Carriage, take passengers: List<Passenger>) -> Game {
  Game { planner: Game.new(1).planner, passengers, fiddler: :carriage(fiddler), now }
}

pub fn everyone_met(day: u32) -> Game {
  var game = Game.new(day)
  for edit passenger in game.passengers { passenger.is_met = true }
  game
}

// Every musician is one tune short of the medley.
pub fn seasoned(day: u32) -> Game {
  var game = Game.new(day)
  for id, passenger in copy game.passengers {
    if passenger.instrument is not none {
      game.passengers[id].tunes =
        Tune.all.filter(tune => (Int(tune) + id) % 6 < 4 and tune != :medley)
    }
  }

  game
}

pub fn wait_until(edit game: Game, minute: Minute) {
  while game.now < minute { game.pass_minute(game.fiddler) }
}

test "someone knows every part of every tune but the medley" (day: u32) {
  game = Game.new(day)
  for tune in Tune.all.filter(tune => tune != :medley) {
    for part in tune.parts() {
      expect game.passengers.any(each => each.instrument == part and each.tunes.has(tune))
    }
  }
}

test "the fiddler stays with a carriage as its train joins and splits" {
  var game = Game.new(1)
  game.pass_minute(:carriage(:c))
  wait_until(edit game, 60)
  expect game.fiddler == :carriage(:c)
  expect game.fiddler.station(game.timetable(), 60) == game.timetable().bound_for(:c, 0)
}

test "the trains are busy all day" {
  var game = Game.new(u32(each(1..=20)))
  for hour in 0..8 {
    wait_until(edit game, hour * 60 + 37)
    expect game.passengers.count(each => each.travel.spot() is some(:carriage(_))) >= 10
  }
}

test "everyone has arrived by the end of the day" (day: u32) {
  var game = Game.new(day)
  wait_until(edit game, closing)
  expect game.is_over() and not game.can_go_to(game.fiddler)
  for passenger in game.passengers {
    expect match passenger.travel.whereabouts {
      :traveling(spot, journey) => spot == :platform(journey.to)
      :in_town(_) => true
    }
  }
}

test "passengers stay with their own carriages when the train splits" {
  var game = staged(40, :b, [rider(:b, :sandmouth, 61), rider(:c, :eastwick, 61)])
  wait_until(edit game, 60)
  expect game.passengers[0].is_at(:carriage(:b)) and game.passengers[1].is_at(:carriage(:c))
  expect game.passengers.map(each => each.travel.spot()?.station(game.timetable(), 60))
    == [some(Station.sandmouth), some(Station.eastwick)]
}

test "a follower rides the wrong half of a train only if the next hour's will do" {
  due = each(120, 121)
  var game = staged(40, :c, [musician(:c, :eastwick, due)])
  game.invite(0)
  game.pass_minute(:carriage(:b))
  expect game.passengers[0].is_at(:carriage(:b))

  wait_until(edit game, 55)
  expect game.passengers[0].is_following == (due == 121)
  expect game.passengers[0].is_at(:carriage(:b)) == (due == 121)
}

test "a follower changes to the other train only with time to come back" {
  due = each(61, 200)
  var game = staged(33, :c, [musician(:c, :eastwick, due)])
  game.invite(0)
  game.pass_minute(:platform(:midford))
  game.pass_minute(:carriage(:f))
  expect game.passengers[0].is_at(:carriage(:f)) == (due == 200)
}

test "an invitation is refused without an instrument, or a minute to spare" {
  var game = staged(30, :c, [rider(:c, :midford, 200), musician(:c, :midford, 31)])
  expect game.invite(0) fails :not_a_musician
  expect game.invite(1) fails :no_time
  expect game.followers().is_empty()
}

fn jig_band(drummer_due: Minute) -> List<Passenger> {
  [
    musician(:c, :eastwick, 61, :whistle, [:jig]),
    musician(:c, :midford, drummer_due, :drum, [:jig]),
  ]
}

test "a tune counts if its drummer can stay for the last note, and not if they're a minute short" {
  due = each(33, 34)
  var game = staged(27, :c, jig_band(due))
  game.strike_up(:jig)
  wait_until(edit game, 32)
  expect game.performance is not none and game.set_list.is_empty()
  wait_until(edit game, 33)
  expect game.performance is none and game.set_list.size == if due == 34 { 1 } else { 0 }
}

test "nobody takes over the part of a player who leaves" {
  stranger = Passenger { ..musician(:c, :eastwick, 61, :drum, [:jig]), is_met: false }
  var game = staged(27, :c, jig_band(33) + [stranger])
  game.strike_up(:jig)
  game.meet(2)
  wait_until(edit game, 33)
  expect game.missing_parts(:jig).is_empty()
  expect game.performance is none and game.set_list.is_empty()
}

test "a tune doesn't count if the fiddler walks out, even with the whole band" {
  var game = staged(16, :c, jig_band(100))
  game.invite(0)
  game.invite(1)
  game.strike_up(:jig)
  game.pass_minute(:carriage(:d))
  wait_until(edit game, 25)
  expect game.followers() == [0, 1] and game.set_list.is_empty()
}

test "a tune goes on through a split" {
  var game = staged(42, :c, [jig_band(100)[0], musician(:c, :eastwick, 61, :drum, [:jig])])
  game.strike_up(:jig)
  wait_until(edit game, 48)
  expect game.set_list == [Played { tune: :jig, ended: 48, players: [0, 1], learners: [] }]
}

test "a tune needs a carriage, and for each part someone there who's been met and knows it" {
  whistler = jig_band(100)[0]
  drummer = each(
    musician(:d, :eastwick, 61, :drum, [:jig]),
    musician(:c, :eastwick, 61, :drum, [:reel]),
    musician(:c, :eastwick, 61, :cello, [:jig]),
    Passenger { ..musician(:c, :eastwick, 61, :drum, [:jig]), is_met: false },
  )
  var game = staged(16, :c, [whistler, drummer])
  expect game.strike_up(:jig) fails :missing_part

  var on_platform = Game.new(1)
  expect on_platform.strike_up(:polka) fails :on_platform
}

test "a part goes to whoever can stay longest, and one tune is played at a time" {
  var game = staged(27, :c, jig_band(31) + [musician(:c, :eastwick, 61, :drum, [:jig])])
  game.strike_up(:jig)
  expect game.performance?.players == [0, 2]
  expect game.strike_up(:jig) fails :already_playing
}

test "only those who hear the whole tune learn it, and they can then play it" {
  stays = musician(:c, :eastwick, 61, :drum, [])
  var game =
    staged(27, :c, jig_band(34) + [stays, rider(:c, :midford, 31), rider(:d, :eastwick, 61)])
  game.strike_up(:jig)
  wait_until(edit game, 36)
  expect game.set_list[0].learners == [2]
  expect game.passengers.map(each => each.knows(:jig)) == [true, true, true, false, false]
  expect game.player_for(:jig, :drum) == 2
}

test "a musician's fifth tune gives them the medley" {
  cellist = musician(:c, :eastwick, 61, :cello, [:polka, :air, :waltz, :march])
  var game = staged(16, :c, jig_band(100) + [cellist])
  expect not game.passengers[2].knows(:medley)
  game.strike_up(:jig)
  wait_until(edit game, 22)
  expect game.passengers[2].knows(:medley)
}

test "a tune that's heard twice counts once toward the medley" {
  cellist = musician(:c, :eastwick, 61, :cello, [:polka, :air, :waltz])
  var game = staged(16, :c, jig_band(100) + [cellist])
  for _ in 0..2 {
    game.strike_up(:jig)
    wait_until(edit game, game.now + 6)
  }

  expect game.set_list.map(played => played.learners.size) == [1, 0]
  expect not game.passengers[2].knows(:medley)
}
