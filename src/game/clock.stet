// What happens in one minute.
part of game

// Lets a minute pass, in which the fiddler walks to `to`, or stays there. Nothing else moves the
// clock or a person.
pub fn Game.pass_minute(edit self, to: Spot) {
  require @can_go_to(to)
  proved require @can_go_to(to)
  claim @now == old @now + 1 and @fiddler == to
  claim @passengers.size == old @passengers.size
  claim every id, before in old @passengers {
    is_fair_minute(before.travel, @passengers[id].travel, old @planner.timetable, old @now)
  }

  // A follower comes along, and a player or a listener stays for the tune, if the timetable still
  // offers a way from there that keeps both their deadline and any promise, and only then.
  claim every id, before in old @passengers {
    if (old self).is_asked(id, to) and before.travel.whereabouts is :traveling(_, journey) {
      @passengers[id].is_at(to)
        == (has_way(old @planner.timetable, to, @now, journey.to, journey.due)
          and if old @booking is some(booked) and booked.offer.musicians.has(id) {
            can_reach(old @planner.timetable, to, @now, booked.offer.gig)
          })
    }
  }

  // Nobody starts to follow, except those who meet the fiddler at the gig and can stay a minute.
  claim every id, before in old @passengers {
    is_joining = (old self).promise_of(id)?.gig.at == @now and @can_come(id, to)
    @passengers[id].is_following
      == ((before.is_following or is_joining) and @passengers[id].is_at(to))
  }

  // At the gig, each tune that was offered still has its band. See `offered_tune_is_ready`.
  claim if old @booking is some(booked) {
    every tune in booked.offer.tunes {
      booked.offer.has_band_for(tune, @passengers, @planner, @now)
    }
  }

  // Anyone else who hasn't promised takes a quickest way, so nobody is led off or held up without
  // being asked.
  claim every id, before in old @passengers {
    is_led = (old self).is_asked(id, to) and @passengers[id].is_at(to)
    if not is_led and (old self).promise_of(id) is none {
      loses_no_time(before.travel, @passengers[id].travel, old @planner.timetable, old @now)
    }
  }

  // Even with a promise to keep, whoever isn't asked does just what they'd do with no tune playing.
  claim every id, before in old @passengers {
    if not (old self).is_asked(id, to) {
      @passengers[id].travel
        == before.travel.after_minute(old @planner, old @now, none, (old self).promise_of(id))
    }
  }

  // A tune goes on, or counts at its last note, exactly if all its parts are still together.
  claim if old @performance is some(tune) and tune.is_together(@passengers, to) {
    if @now < tune.ends() { @is_going_on(tune) } else { @has_counted(tune, old @set_list) }
  } else {
    @performance is none and @set_list == old @set_list
  }

  // If the fiddler stays, a tune that could be finished counts or can still be. No other ever does.
  claim if to == old @fiddler {
    (old self).can_finish_tune() == (@can_finish_tune() or @set_list.size > old @set_list.size)
  }

  // A tune that counts is learned by those who heard all of it. No other tune is learned or lost.
  claim every id, before in old @passengers {
    every tune: Tune {
      @passengers[id].tunes.has(tune)
        == (before.tunes.has(tune)
          or (@set_list.size > old @set_list.size
            and old @performance is some(heard)
            and heard.tune == tune
            and heard.audience.has(id)
            and @is_here(id)))
    }
  }

  // The set list, which the coins are counted from, has just those of them who hadn't known it.
  claim if @set_list.size > old @set_list.size and old @performance is some(heard) {
    @set_list.last() is some(played)
      and played.ended == @now
      and every id, before in old @passengers {
        played.learners.has(id)
          == (heard.audience.has(id) and @is_here(id) and not before.knows(heard.tune))
      }
  }

  proof players_can_stay(self)

  // Walking out ends a tune at once, so its players and listeners don't come along for it.
  var playing = if to == @fiddler { @performance } else { none }
  var passengers = List.filled_by(@passengers.size, id => {
    is_held_by_tune = playing is some(tune) and tune.holds(@passengers, id)
    @passengers[id].after_minute(@planner, @now, to, is_held_by_tune, @promise_of(id))
  })

  playing = playing?.carried_on(passengers, to)
  if playing is some(tune) and @now + 1 == tune.ends() {
    @set_list.push(tune.finish(edit passengers, @now + 1))
    playing = none
  }

  @passengers = passengers
  @performance = playing
  @fiddler = to
  @now += 1
  if @booking?.offer.gig.at == @now { @booking = none }
}

// A follower is asked to keep with the fiddler. If the fiddler stays with a tune, so are its
// players, and those who've heard it from the first note and don't know it.
spec fn Game.is_asked(self, id: Size, to: Spot) -> Bool {
  id < @passengers.size
    and (@passengers[id].is_following
      or (to == @fiddler
        and @performance is some(tune)
        and (tune.players.has(id)
          or (tune.audience.has(id) and not @passengers[id].knows(tune.tune)))))
}

// The same players are playing the same tune, to those of its audience who haven't left.
spec fn Game.is_going_on(self, tune: Performance) -> Bool {
  @performance is some(going_on)
    and going_on == Performance { ..tune, audience: going_on.audience }
    and every id: Size {
      going_on.audience.has(id) == (tune.audience.has(id) and @is_here(id))
    }
}

spec fn Game.has_counted(self, tune: Performance, earlier: [Played]) -> Bool {
  @performance is none
    and @set_list.last() is some(played)
    and played.tune == tune.tune
    and played.players == tune.players
    and @set_list == earlier + [played]
}
