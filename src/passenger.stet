// A person on the railway, who may be a musician.
import ./music { Instrument, Tune, tunes_for_medley }
import ./routes { Planner }
import ./timetable { Minute, closing }
import ./travel { Travel }
import ./walking { Spot }

pub data Passenger {
  name: Text,
  instrument: Instrument? = none,
  tunes: List<Tune> = [],
  travel: Travel,
  is_met: Bool = false,
  is_following: Bool = false,
}

pub fn Passenger.is_at(self, spot: Spot) -> Bool { @travel.spot() == spot }

pub fn Passenger.knows(self, tune: Tune) -> Bool {
  @tunes.has(tune)
    or (tune == :medley and @instrument is not none and @tunes.size >= tunes_for_medley)
}

pub fn Passenger.having_heard(self, tune: Tune) -> Passenger {
  if @tunes.has(tune) { self } else { Passenger { ..self, tunes: @tunes + [tune] } }
}

// Returns the passenger a minute later, when the fiddler will be at `fiddler`. Followers and
// players keep with the fiddler if they can.
pub fn Passenger.after_minute(
  self,
  planner: Planner,
  now: Minute,
  fiddler: Spot,
  is_playing: Bool,
) -> Passenger {
  proved require now < closing and @travel.is_on_course(planner.timetable, now)

  asked = if @is_following or is_playing { some(fiddler) } else { none }
  travel = @travel.after_minute(planner, now, asked)
  Passenger { ..self, travel, is_following: @is_following and travel.spot() == fiddler }
}
