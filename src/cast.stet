// Makes up a day's passengers.
import random { Rng }
import ./music { Instrument, Tune }
import ./passenger { Passenger }
import ./routes { Planner }
import ./timetable { Minute, Station, slot_count }
import ./travel { Errand, set_out }

// Each name has three letters, so that it fits on a seat.
const names = """
  Abe Ada Ali Ann Bao Bea Ben Cal Col Dev Dot Eli Eve Fay Fen Flo Gus Hal Ida Ike Ivy Jem Joy Kai Kit
  Lev Liv Lou Mae Max Mei Ned Nia Oda Pat Pip Raj Rex Roz Sal Sam Sid Tam Tod Una Val Viv Wes Wyn Zoe
  """

const passenger_count = 40
const musician_count = 16

// This is more than anyone has time for.
const errand_count = 16

// The line is served hourly, so an hour of slack allows one wrong train.
const slacks: [Minute; 6] = [2, 5, 10, 65, 65, 125]
const visits: [Minute; 6] = [0, 0, 10, 25, 50, 80]

pub const first_station = Station.saltby

pub spec fn is_ready(passenger: Passenger, planner: Planner) -> Bool {
  passenger.travel.is_on_course(planner.timetable, 0)
    and not passenger.is_following
    and passenger.has_no_repeats()
}

pub fn passengers(planner: Planner, edit rng: Rng) -> List<Passenger> {
  claim every passenger in result { is_ready(passenger, planner) }

  var shuffled = names.words().list()
  rng.shuffle(edit shuffled)

  var cast = List<Passenger>()
  for number, name in shuffled[..passenger_count] {
    instrument = if number < musician_count { some(Instrument.all[number % 4]) } else { none }
    tunes = if instrument is some(played) { repertoire(played, number / 4, edit rng) } else { [] }

    // The players of the two duets start beside the fiddler, so that the day never opens in
    // silence.
    home = if number < 4 and tunes[0].parts().size == 1 {
      first_station
    } else {
      Station.all[rng.below(Station.all.size)]
    }

    travel = set_out(home, errands(home, edit rng), planner, 0)
    passenger = Passenger { name, instrument, tunes, travel }
    prove passenger.has_no_repeats()
    cast.push(passenger)
  }

  cast
}

// An instrument's players take its tunes in turn, so that every part has someone who knows it.
fn repertoire(instrument: Instrument, turn: Size, edit rng: Rng) -> List<Tune> {
  claim result.size == Tune.all.count(tune => result.has(tune))

  choices = Tune.all.filter(tune => tune != :medley and tune.parts().has(instrument))
  var tunes: List<Tune> = [choices[turn % choices.size]]
  if rng.chance(0.6) { tunes.push_unique(choices[rng.below(choices.size)]) }
  tunes
}

fn errands(home: Station, edit rng: Rng) -> List<Errand> {
  var in_order = List<Errand>(), from = home
  for _ in 0..errand_count {
    // A journey of one stop would be over before anyone could be met.
    choices = Station.all.filter(to => (to.column - from.column).abs() >= 2)
    to = choices[rng.below(choices.size)]
    slack = slacks[rng.below(slacks.size)]
    visit = visits[rng.below(visits.size)]
    in_order.push(Errand { to, slack, visit, favorite_slot: rng.below(slot_count) })
    from = to
  }

  in_order.reversed()
}
