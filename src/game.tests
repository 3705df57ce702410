import ./music { Tune }

fn Game.wait_until(edit self, minute: Minute) {
  while @now < minute { @pass_minute(@fiddler) }
}

test "someone knows every part of every tune but the medley" (day: u32) {
  game = Game.new(day)
  for tune in Tune.all.filter(tune => tune != :medley) {
    for part in tune.parts() {
      expect game.passengers.any(each => each.instrument == part and each.tunes.has(tune))
    }
  }
}

test "the fiddler stays with a carriage as its train joins and splits" {
  var game = Game.new(1)
  game.pass_minute(:carriage(:c))
  game.wait_until(60)
  expect game.fiddler == :carriage(:c)
  expect game.fiddler.station(game.timetable(), 60) == game.timetable().bound_for(:c, 0)
}

test "the trains are busy all day" {
  var game = Game.new(u32(each(1..=20)))
  for hour in 0..8 {
    game.wait_until(hour * 60 + 37)
    expect game.passengers.count(each => each.travel.spot() is some(:carriage(_))) >= 10
  }
}

test "everyone has arrived by the end of the day" (day: u32) {
  var game = Game.new(day)
  game.wait_until(closing)
  expect game.is_over() and not game.can_go_to(game.fiddler)
  for passenger in game.passengers {
    if passenger.travel.whereabouts is :traveling(spot, journey) {
      expect spot == :platform(journey.to)
    }
  }
}
