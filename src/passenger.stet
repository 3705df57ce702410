// A person on the railway, who may be a musician.
import ./music { Instrument, Tune, tunes_for_medley }
import ./routes { Planner }
import ./timetable { Minute, closing }
import ./travel { Promise, Travel }
import ./walking { Spot }

pub data Passenger {
  name: Text,
  instrument: Instrument? = none,
  tunes: List<Tune> = [],
  travel: Travel,
  is_met: Bool = false,
  is_following: Bool = false,
}

pub fn Passenger.is_at(self, spot: Spot) -> Bool { @travel.spot() == spot }

pub spec fn Passenger.tune_count(self) -> Int { Tune.all.count(tune => @tunes.has(tune)) }

// No tune is listed twice, so hearing one again brings the medley no nearer.
pub spec fn Passenger.has_no_repeats(self) -> Bool { @tunes.size == @tune_count() }

pub fn Passenger.knows(self, tune: Tune) -> Bool {
  claim if @has_no_repeats() {
    result
      == (@tunes.has(tune) or (tune == :medley and @instrument is not none and @tune_count() >= 5))
  }

  @tunes.has(tune)
    or (tune == :medley and @instrument is not none and @tunes.size >= tunes_for_medley)
}

pub fn Passenger.having_heard(self, tune: Tune) -> Passenger {
  claim if @has_no_repeats() { result.has_no_repeats() } by {
    if not @tunes.has(tune) { counts_one_more(Tune.all, @tunes, tune) }
  }

  if @tunes.has(tune) { self } else { Passenger { ..self, tunes: @tunes + [tune] } }
}

proof fn counts_one_more(book: [Tune], known: [Tune], heard: Tune) {
  require not known.has(heard)
  claim book.count(tune => (known + [heard]).has(tune))
    == book.count(tune => known.has(tune)) + book.count(tune => tune == heard)
}

// Returns the passenger a minute later, when the fiddler will be at `fiddler`. Followers, and
// those held by a tune, keep with the fiddler if they can. Whoever meets the fiddler at a gig
// starts to follow.
pub fn Passenger.after_minute(
  self,
  planner: Planner,
  now: Minute,
  fiddler: Spot,
  is_held_by_tune: Bool,
  promise: Promise?,
) -> Passenger {
  proved require now < closing and @travel.is_on_course(planner.timetable, now)
  proved require @travel.can_keep(promise, planner, now)

  asked = if @is_following or is_held_by_tune { some(fiddler) } else { none }
  travel = @travel.after_minute(planner, now, asked, promise)
  is_joining = promise?.gig.at == now + 1 and travel.can_afford(planner, now + 1, fiddler)
  is_following = (@is_following or is_joining) and travel.spot() == fiddler
  Passenger { ..self, travel, is_following }
}
