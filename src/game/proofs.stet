// Arguments about the rules, none of which the game runs. A claim only covers one call, so each
// ordinary function here plays on through a tune or a gig, to claim something of the whole of it.
part of game

pub proof fn nobody_is_late(game: Game, passenger: Passenger) {
  require game.passengers.has(passenger)
  claim if passenger.travel.whereabouts is :traveling(spot, journey) {
    game.now <= journey.due and if game.now == journey.due { spot == :platform(journey.to) }
  }
}

// If the fiddler stays, a tune counts exactly when `early_leaver` found nobody. Tests call this
// too, to see what would come of a tune.
pub fn counts_if_played_out(take game: Game, tune: Tune) -> Bool {
  claim if succeeds { result == ((old game).early_leaver(tune) is none) }

  count = game.set_list.size
  game.strike_up(tune)
  spec could_finish = game.can_finish_tune()
  while game.performance is not none and not game.is_over() {
    invariant could_finish == (game.can_finish_tune() or game.set_list.size > count)
    decreases closing - game.now

    game.pass_minute(game.fiddler)
  }

  game.set_list.size > count
}

// The passenger could stay with the fiddler until then, and still keep any promise and be on time.
spec fn Game.can_stay_until(self, id: Size, until: Int) -> Bool {
  id < @passengers.size
    and 0 <= until <= closing
    and @passengers[id].travel.is_on_course(@planner.timetable, until)
    and allows(@promise_of(id), @fiddler, until)
}

proof fn can_stay_a_minute(game: Game, id: Size, until: Minute) {
  require game.is_here(id) and game.now < until and game.can_stay_until(id, until)
  claim game.can_come(id, game.fiddler)

  if game.passengers[id].travel.whereabouts is :traveling(spot, journey) {
    can_wait_for_way(game.planner.timetable, spot, game.now + 1, until, journey.to, journey.due)
    allows_sooner(game.promise_of(id), spot, game.now + 1, until)
  }
}

// While a tune can be finished, none of its players has to leave in the next minute.
proof fn players_can_stay(game: Game) {
  claim if game.performance is some(tune) and game.can_finish_tune() {
    every id in tune.players { game.can_come(id, game.fiddler) }
  }

  if game.performance is some(tune) and game.can_finish_tune() {
    prove every id in tune.players { game.can_come(id, game.fiddler) } by {
      can_stay_a_minute(game, id, tune.ends())
    }
  }
}

// Someone who is there at the first note, and can stay for as long as the tune takes, learns it if
// it counts.
pub fn teaches_if_played_out(take game: Game, tune: Tune, id: Size) -> Bool {
  require game.is_here(id)
    and not game.passengers[id].knows(tune)
    and game.spare(id) >= tune.minutes
  claim if succeeds { result }

  count = game.set_list.size
  game.strike_up(tune)
  while game.performance is some(playing) and not game.is_over() {
    invariant if game.performance is some(going_on) {
      going_on.tune == tune and game.set_list.size == count
    }

    invariant if game.performance is some(going_on) { going_on.audience.has(id) }
    invariant if game.performance is not none { not game.passengers[id].knows(tune) }
    invariant if game.performance is some(going_on) { game.can_stay_until(id, going_on.ends()) }
    decreases closing - game.now

    proof can_stay_a_minute(game, id, playing.ends())
    game.pass_minute(game.fiddler)
    prove game.is_here(id)
  }

  game.set_list.size == count or game.passengers[id].tunes.has(tune)
}

proof fn band_is_ready(game: Game, offer: Offer, tune: Tune) {
  require game.now == offer.gig.at and game.fiddler == offer.gig.spot() and game.booking is none
  require offer.has_band_for(tune, game.passengers, game.planner, game.now)
  require every id in offer.musicians { id < game.passengers.size and game.passengers[id].is_met }
  claim every part in tune.parts() {
    any id in 0..game.passengers.size {
      game.can_play(id, tune, part) and game.spare(id) >= tune.minutes
    }
  }
}

// A fiddler who is at the gig as its minute comes can begin any tune that was offered, unless one
// is playing, and no player will have to leave before its end.
pub fn offered_tune_is_ready(take game: Game, tune: Tune) -> Bool {
  require game.booking is some(booked)
    and booked.offer.tunes.has(tune)
    and booked.offer.gig.at == game.now + 1
    and game.can_go_to(booked.offer.gig.spot())
  claim succeeds and result

  offer = copy game.booking?.offer else panic("a gig is booked")
  game.pass_minute(offer.gig.spot())
  if game.performance is not none { return true }

  proof band_is_ready(game, offer, tune)
  has_time = game.early_leaver(tune) is none
  game.strike_up(tune)
  has_time
}
