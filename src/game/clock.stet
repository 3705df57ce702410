// What happens in one minute.
part of game

// Lets a minute pass, in which the fiddler walks to `to`, or stays there. Nothing else moves the
// clock or a person.
pub fn Game.pass_minute(edit self, to: Spot) {
  require @can_go_to(to)
  proved require @can_go_to(to)
  claim @now == old @now + 1 and @fiddler == to
  claim @passengers.size == old @passengers.size
  claim every id, before in old @passengers {
    is_fair_minute(before.travel, @passengers[id].travel, old @planner.timetable, old @now)
  }

  claim the_asked_come_if_they_can(old self, self)
  claim the_rest_lose_no_time(old self, self)
  claim the_rest_ignore_the_tune(old self, self)
  claim only_a_gig_adds_followers(old self, self)
  claim offered_tunes_keep_their_bands(old self, self)
  claim a_tune_lasts_while_together(old self, self)
  claim a_tune_stays_finishable(old self, self)
  claim only_the_audience_learns(old self, self)
  claim the_learners_are_listed(old self, self)

  proof players_can_stay(self)

  // Walking out ends a tune at once, so its players and listeners don't come along for it.
  var playing = if to == @fiddler { @performance } else { none }
  var passengers = List.filled_by(@passengers.size, id => {
    is_held_by_tune = playing is some(tune) and tune.holds(@passengers, id)
    @passengers[id].after_minute(@planner, @now, to, is_held_by_tune, @promise_of(id))
  })

  playing = playing?.carried_on(passengers, to)
  if playing is some(tune) and @now + 1 == tune.ends() {
    @set_list.push(tune.finish(edit passengers, @now + 1))
    playing = none
  }

  @passengers = passengers
  @performance = playing
  @fiddler = to
  @now += 1
  if @booking?.offer.gig.at == @now { @booking = none }
}

// A follower is asked to keep with the fiddler. If the fiddler stays with a tune, so are its
// players, and those who've heard it from the first note and don't know it.
spec fn Game.is_asked(self, id: Size, to: Spot) -> Bool {
  id < @passengers.size
    and (@passengers[id].is_following
      or (to == @fiddler
        and @performance is some(tune)
        and (tune.players.has(id)
          or (tune.audience.has(id) and not @passengers[id].knows(tune.tune)))))
}

// A follower comes along, and a player or a listener stays for the tune, if the timetable still
// offers a way from there that keeps both their deadline and any promise, and only then.
spec fn the_asked_come_if_they_can(before: Game, after: Game) -> Bool {
  (timetable, to) = (before.planner.timetable, after.fiddler)
  after.passengers.size == before.passengers.size and every id, was in before.passengers {
    if before.is_asked(id, to) and was.travel.whereabouts is :traveling(_, journey) {
      after.passengers[id].is_at(to)
        == (has_way(timetable, to, after.now, journey.to, journey.due)
          and if before.booking is some(booked) and booked.offer.musicians.has(id) {
            can_reach(timetable, to, after.now, booked.offer.gig)
          })
    }
  }
}

// Anyone else who hasn't promised takes a quickest way, so nobody is led off or held up without
// being asked.
spec fn the_rest_lose_no_time(before: Game, after: Game) -> Bool {
  after.passengers.size == before.passengers.size and every id, was in before.passengers {
    is_led = before.is_asked(id, after.fiddler) and after.passengers[id].is_at(after.fiddler)
    if not is_led and before.promise_of(id) is none {
      loses_no_time(was.travel, after.passengers[id].travel, before.planner.timetable, before.now)
    }
  }
}

// Even with a promise to keep, whoever isn't asked does just what they'd do with no tune playing.
spec fn the_rest_ignore_the_tune(before: Game, after: Game) -> Bool {
  after.passengers.size == before.passengers.size and every id, was in before.passengers {
    if not before.is_asked(id, after.fiddler) {
      after.passengers[id].travel
        == was.travel.after_minute(before.planner, before.now, none, before.promise_of(id))
    }
  }
}

// Nobody starts to follow, except those who meet the fiddler at the gig and can stay a minute.
spec fn only_a_gig_adds_followers(before: Game, after: Game) -> Bool {
  after.passengers.size == before.passengers.size and every id, was in before.passengers {
    is_joining = before.promise_of(id)?.gig.at == after.now and after.can_come(id, after.fiddler)
    after.passengers[id].is_following
      == ((was.is_following or is_joining) and after.passengers[id].is_at(after.fiddler))
  }
}

// At the gig, each tune that was offered still has its band. See `offered_tune_is_ready`.
spec fn offered_tunes_keep_their_bands(before: Game, after: Game) -> Bool {
  if before.booking is some(booked) {
    every tune in booked.offer.tunes {
      booked.offer.has_band_for(tune, after.passengers, after.planner, after.now)
    }
  }
}

// A tune goes on, or counts at its last note, exactly if all its parts are still together.
spec fn a_tune_lasts_while_together(before: Game, after: Game) -> Bool {
  if before.performance is some(tune) and tune.is_together(after.passengers, after.fiddler) {
    if after.now < tune.ends() {
      after.is_going_on(tune)
    } else {
      after.has_counted(tune, before.set_list)
    }
  } else {
    after.performance is none and after.set_list == before.set_list
  }
}

// The same players are playing the same tune, to those of its audience who haven't left.
spec fn Game.is_going_on(self, tune: Performance) -> Bool {
  @performance is some(going_on)
    and going_on == Performance { ..tune, audience: going_on.audience }
    and every id: Size {
      going_on.audience.has(id) == (tune.audience.has(id) and @is_here(id))
    }
}

spec fn Game.has_counted(self, tune: Performance, earlier: [Played]) -> Bool {
  @performance is none
    and @set_list.last() is some(played)
    and played.tune == tune.tune
    and played.players == tune.players
    and @set_list == earlier + [played]
}

// If the fiddler stays, a tune that could be finished counts or can still be. No other ever does.
spec fn a_tune_stays_finishable(before: Game, after: Game) -> Bool {
  if after.fiddler == before.fiddler {
    before.can_finish_tune()
      == (after.can_finish_tune() or after.set_list.size > before.set_list.size)
  }
}

// A tune that counts is learned by those who heard all of it. No other tune is learned or lost.
spec fn only_the_audience_learns(before: Game, after: Game) -> Bool {
  after.passengers.size == before.passengers.size and every id, was in before.passengers {
    every tune: Tune {
      after.passengers[id].tunes.has(tune)
        == (was.tunes.has(tune)
          or (after.set_list.size > before.set_list.size
            and before.performance is some(heard)
            and heard.tune == tune
            and heard.audience.has(id)
            and after.is_here(id)))
    }
  }
}

// The set list, which the coins are counted from, has just those of them who hadn't known it.
spec fn the_learners_are_listed(before: Game, after: Game) -> Bool {
  if after.set_list.size > before.set_list.size and before.performance is some(heard) {
    after.set_list.last() is some(played)
      and played.ended == after.now
      and every id, was in before.passengers {
        played.learners.has(id)
          == (heard.audience.has(id) and after.is_here(id) and not was.knows(heard.tune))
      }
  }
}
