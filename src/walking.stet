// Where a person can be, and where they can get to in a minute. The same rule moves the fiddler and
// the passengers.
import ./timetable { Carriage, Minute, Station, Timetable, is_standing }

// Someone aboard is in a carriage, and not in a train, so they go wherever that carriage goes.
pub type Spot = carriage(Carriage) | platform(Station)

pub const spot_count = 15
pub type SpotNumber = Int where 0 <= it < spot_count

pub const all_spots: [Spot; spot_count] = [
  :carriage(:a),
  :carriage(:b),
  :carriage(:c),
  :carriage(:d),
  :carriage(:e),
  :carriage(:f),
  :carriage(:g),
  :carriage(:h),
  :platform(:highfell),
  :platform(:saltby),
  :platform(:alder),
  :platform(:midford),
  :platform(:crow),
  :platform(:eastwick),
  :platform(:sandmouth),
]

pub fn Spot.number(self) -> SpotNumber {
  claim all_spots[result] == self

  match self {
    :carriage(carriage) => Int(carriage)
    :platform(station) => 8 + Int(station)
  }
}

// Returns the station that the spot is at, or none if it's a carriage on the move.
pub fn Spot.station(self, timetable: Timetable, now: Minute) -> Station? {
  match self {
    :platform(station) => station
    :carriage(carriage) if is_standing(now) => timetable.working(carriage, now).from
    :carriage(_) => none
  }
}

// Says whether someone who is at `from` now can be at `to` in a minute.
pub fn can_step(timetable: Timetable, now: Minute, from: Spot, to: Spot) -> Bool {
  // Staying put is always possible.
  claim if from == to { result }

  // Nobody jumps to another train, or over a carriage.
  claim if result and from is :carriage(one) and to is :carriage(other) {
    timetable.working(one, now).from == timetable.working(other, now).from
      and timetable.working(one, now).to == timetable.working(other, now).to
      and timetable.working(one, now).track == timetable.working(other, now).track
      and (timetable.working(one, now).slot - timetable.working(other, now).slot).abs() <= 1
  }

  // Nobody gets on or off a moving train, or at a station that they aren't at.
  claim if result and from is :platform(station) { to.station(timetable, now) == station }
  claim if result and to is :platform(station) { from.station(timetable, now) == station }

  match (from, to) {
    (:carriage(one), :carriage(other)) => one == other or has_gangway(timetable, now, one, other)
    (:carriage(carriage), :platform(station)) => is_open_at(timetable, now, carriage, station)
    (:platform(station), :carriage(carriage)) => is_open_at(timetable, now, carriage, station)
    (:platform(one), :platform(other)) => one == other
  }
}

fn has_gangway(timetable: Timetable, now: Minute, one: Carriage, other: Carriage) -> Bool {
  (first, second) = (timetable.working(one, now), timetable.working(other, now))
  first.is_same_train(second) and (first.slot - second.slot).abs() == 1
}

fn is_open_at(timetable: Timetable, now: Minute, carriage: Carriage, station: Station) -> Bool {
  is_standing(now) and timetable.working(carriage, now).from == station
}
