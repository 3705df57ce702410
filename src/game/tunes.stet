// Who could play a tune, and beginning one. It plays on and ends in clock.stet.
part of game

// Why `strike_up` fails.
pub type TuneRefusal = on_platform | already_playing | missing_part

fn Game.can_play(self, id: Size, tune: Tune, part: Instrument) -> Bool {
  @is_here(id)
    and @passengers[id].is_met
    and @passengers[id].instrument == part
    and @passengers[id].knows(tune)
}

// Returns who here would take a part. That's whoever can stay longest.
pub fn Game.player_for(self, tune: Tune, part: Instrument) -> Size? {
  claim if result is some(id) { @can_play(id, tune, part) }
  claim every other in 0..@passengers.size {
    if @can_play(other, tune, part) { result is some(id) and @spare(other) <= @spare(id) }
  }

  @people_at(@fiddler).filter(id => @can_play(id, tune, part)).max_by(id => @spare(id))
}

pub fn Game.missing_parts(self, tune: Tune) -> List<Instrument> {
  tune.parts().filter(part => @player_for(tune, part) is none)
}

// Returns a player who would have to go before the tune's last note, if it began now.
pub fn Game.early_leaver(self, tune: Tune) -> Size? {
  claim if result is some(id) {
    tune.parts().any(part => @player_for(tune, part) == id) and @spare(id) < tune.minutes
  }

  claim if result is none {
    every part in tune.parts() {
      if @player_for(tune, part) is some(id) { @spare(id) >= tune.minutes }
    }
  }

  tune.parts()
    .filter_map(part => @player_for(tune, part))
    .first_where(id => @spare(id) < tune.minutes)
}

// Says whether a tune that began now would lose a player, or clash with the gig.
pub fn Game.is_risky(self, tune: Tune) -> Bool {
  @early_leaver(tune) is not none or @gig_clash(tune) is not none
}

pub spec fn Game.can_strike_up(self, tune: Tune) -> Bool {
  @fiddler is :carriage(_) and @performance is none and every part in tune.parts() {
    any id in 0..@passengers.size { @can_play(id, tune, part) }
  }
}

pub spec fn Game.can_finish_tune(self) -> Bool {
  @performance is some(tune)
    and tune.can_finish(@passengers, @planner.timetable)
    and every id in tune.players { allows(@promise_of(id), @fiddler, tune.ends()) }
}

// Says whether the fiddler is aboard, and has met someone there for each of the tune's parts.
fn Game.has_band_here(self, tune: Tune) -> Bool {
  @fiddler is :carriage(_) and @missing_parts(tune).is_empty()
}

// Says whether `strike_up` would begin the tune.
pub fn Game.can_begin(self, tune: Tune) -> Bool {
  claim result == @can_strike_up(tune)

  @performance is none and @has_band_here(tune)
}

// Says whether a band is here that could play the tune with no warning. That can be so while a tune
// is playing, which keeps the numbers above the list lit through it.
pub fn Game.is_ready(self, tune: Tune) -> Bool { @has_band_here(tune) and not @is_risky(tune) }

pub fn Game.strike_up(edit self, tune: Tune) {
  claim succeeds == (old self).can_strike_up(tune)
  claim if fails { @performance == old @performance }
  claim if succeeds {
    @performance is some(begun)
      and begun.tune == tune
      and begun.started == @now
      and every id: Size { begun.audience.has(id) == @is_here(id) }
  }

  // The players are the ones that `early_leaver` looked at, so its answer holds for this tune.
  claim if succeeds {
    @performance is some(begun)
      and every part, id in begun.players { (old self).player_for(tune, tune.parts()[part]) == id }
  }

  claim if succeeds {
    @can_finish_tune() == ((old self).early_leaver(tune) is none)
  }

  :carriage(carriage) = @fiddler else fail TuneRefusal.on_platform
  if @performance is not none { fail TuneRefusal.already_playing }

  var players = List<Size>()
  for part in tune.parts() {
    players.push(@player_for(tune, part) else fail TuneRefusal.missing_part)
  }

  audience = @people_at(@fiddler)
  @performance = Performance { tune, carriage, started: @now, players, audience }
}
