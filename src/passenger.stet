// A person on the railway, who may be a musician.
import ./music { Instrument, Tune }
import ./travel { Travel }
import ./walking { Spot }

pub data Passenger {
  name: Text,
  instrument: Instrument? = none,
  tunes: List<Tune> = [],
  travel: Travel,
  is_met: Bool = false,
}

pub fn Passenger.is_at(self, spot: Spot) -> Bool { @travel.spot() == spot }
