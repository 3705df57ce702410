// A person on the railway, who may be a musician.
import ./music { Instrument, Tune }
import ./routes { Planner }
import ./timetable { Minute, closing }
import ./travel { Travel }
import ./walking { Spot }

pub data Passenger {
  name: Text,
  instrument: Instrument? = none,
  tunes: List<Tune> = [],
  travel: Travel,
  is_met: Bool = false,
  is_following: Bool = false,
}

pub fn Passenger.is_at(self, spot: Spot) -> Bool { @travel.spot() == spot }

// Returns the passenger a minute later, when the fiddler will be at `fiddler`.
pub fn Passenger.after_minute(self, planner: Planner, now: Minute, fiddler: Spot) -> Passenger {
  proved require now < closing and @travel.is_on_course(planner.timetable, now)

  travel = @travel.after_minute(planner, now, if @is_following { some(fiddler) } else { none })
  Passenger { ..self, travel, is_following: @is_following and travel.spot() == fiddler }
}
