// Who can come to a gig, and what they could play. People are named by their positions in the list
// of passengers.
import ./gig { Directions, Gig }
import ./music { Instrument, Tune }
import ./passenger { Passenger }
import ./routes { Planner }
import ./timetable { Minute }

pub data Offer { gig: Gig, musicians: List<Size>, tunes: List<Tune> }

// The passenger plays this part, knows the tune, and could be at the gig until its last note.
pub spec fn could_play(
  passenger: Passenger,
  tune: Tune,
  part: Instrument,
  planner: Planner,
  now: Minute,
  gig: Gig,
) -> Bool {
  passenger.instrument == part
    and passenger.knows(tune)
    and passenger.travel.has_way_through(planner, now, gig, tune.minutes)
}

pub spec fn Offer.has_band_for(
  self,
  tune: Tune,
  passengers: [Passenger],
  planner: Planner,
  now: Minute,
) -> Bool {
  every part in tune.parts() {
    any id in @musicians {
      id < passengers.size and could_play(passengers[id], tune, part, planner, now, @gig)
    }
  }
}

// It has just those in the notebook who can come, and just the tunes that they could play.
pub spec fn Offer.is_exact(self, passengers: [Passenger], planner: Planner, now: Minute) -> Bool {
  every id: Size {
    @musicians.has(id)
      == (id < passengers.size
        and passengers[id].is_met
        and passengers[id].instrument is not none
        and passengers[id].travel.has_way_through(planner, now, @gig, 0))
  }
    and every tune: Tune {
      @tunes.has(tune) == @has_band_for(tune, passengers, planner, now)
    }
}

pub fn Offer.new(
  passengers: [Passenger],
  planner: Planner,
  now: Minute,
  directions: Directions,
) -> Offer {
  proved require directions.timetable == planner.timetable
  claim result.gig == directions.gig and result.is_exact(passengers, planner, now)

  var musicians = List<Size>()
  for id, passenger in passengers {
    is_in_notebook = passenger.is_met and passenger.instrument is not none
    if is_in_notebook and passenger.travel.can_attend(planner, now, directions, 0) {
      musicians.push(id)
    }
  }

  band = Offer { gig: directions.gig, musicians, tunes: [] }
  Offer {
    ..band,
    tunes: Tune.all.filter(tune => band.can_cast(tune, passengers, planner, now, directions)),
  }
}

fn Offer.can_cast(
  self,
  tune: Tune,
  passengers: [Passenger],
  planner: Planner,
  now: Minute,
  directions: Directions,
) -> Bool {
  proved require directions.timetable == planner.timetable and directions.gig == @gig
  claim result == @has_band_for(tune, passengers, planner, now)

  for part in tune.parts() {
    has_player = @musicians.any(id => {
      passengers[id].instrument == part
        and passengers[id].knows(tune)
        and passengers[id].travel.can_attend(planner, now, directions, tune.minutes)
    })

    if not has_player { return false }
  }

  true
}

// An offer that was taken up. Its musicians have promised to come, and they and the fiddler all go
// by the same directions.
pub data Booking { offer: Offer, directions: Frozen<Directions> }

// Everyone who promised can still come, and every tune that was offered can still be played.
pub spec fn Booking.holds(self, passengers: [Passenger], planner: Planner, now: Minute) -> Bool {
  @directions.timetable == planner.timetable
    and @directions.gig == @offer.gig
    and @directions.since <= now < @offer.gig.at
    and every id in @offer.musicians {
      id < passengers.size
        and passengers[id].is_met
        and passengers[id].instrument is not none
        and passengers[id].travel.has_way_through(planner, now, @offer.gig, 0)
    }
    and every tune in @offer.tunes { @offer.has_band_for(tune, passengers, planner, now) }
}
