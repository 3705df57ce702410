// Where a person can be, and where they can get to in a minute. The same rule moves the fiddler and
// the passengers.
import ./timetable { Carriage, Minute, Station, Timetable, Working, closing, is_standing }

// Someone aboard is in a carriage, and not in a train, so they go wherever that carriage goes.
pub type Spot = carriage(Carriage) | platform(Station)

pub const spot_count = 15
pub type SpotNumber = Int where 0 <= it < spot_count

pub const all_spots: [Spot; spot_count] = [
  :carriage(:a),
  :carriage(:b),
  :carriage(:c),
  :carriage(:d),
  :carriage(:e),
  :carriage(:f),
  :carriage(:g),
  :carriage(:h),
  :platform(:highfell),
  :platform(:saltby),
  :platform(:alder),
  :platform(:midford),
  :platform(:crow),
  :platform(:eastwick),
  :platform(:sandmouth),
]

pub fn Spot.number(self) -> SpotNumber {
  claim all_spots[result] == self

  match self {
    :carriage(carriage) => Int(carriage)
    :platform(station) => 8 + Int(station)
  }
}

// Returns the station that the spot is at, or none if it's a carriage on the move.
pub fn Spot.station(self, timetable: Timetable, now: Minute) -> Station? {
  match self {
    :platform(station) => station
    :carriage(carriage) if is_standing(now) => timetable.working(carriage, now).from
    :carriage(_) => none
  }
}

// Says whether someone who is at `from` now can be at `to` in a minute.
pub fn can_step(timetable: Timetable, now: Minute, from: Spot, to: Spot) -> Bool {
  // Staying put is always possible.
  claim if from == to { result }

  // Nobody jumps to another train, or over a carriage.
  claim if result and from is :carriage(one) and to is :carriage(other) {
    timetable.working(one, now).from == timetable.working(other, now).from
      and timetable.working(one, now).to == timetable.working(other, now).to
      and timetable.working(one, now).track == timetable.working(other, now).track
      and (timetable.working(one, now).slot - timetable.working(other, now).slot).abs() <= 1
  }

  // Nobody gets on or off a moving train, or at a station that they aren't at.
  claim if result and from is :platform(station) { to.station(timetable, now) == station }
  claim if result and to is :platform(station) { from.station(timetable, now) == station }

  // There's a gangway between any two neighbors in a train.
  claim if from is :carriage(one) and to is :carriage(other) {
    (first, second) = (timetable.working(one, now), timetable.working(other, now))
    if second == Working { ..first, slot: second.slot } and (first.slot - second.slot).abs() == 1 {
      result
    }
  }

  // Doors are open both ways, for just the five minutes in each fifteen that a train stands.
  claim every carriage: Carriage {
    door = (Spot.carriage(carriage), Spot.platform(timetable.working(carriage, now).from))
    if (from, to) == door or (to, from) == door { result == (now % 15 < 5) }
  }

  match (from, to) {
    (:carriage(one), :carriage(other)) => one == other or has_gangway(timetable, now, one, other)
    (:carriage(carriage), :platform(station)) => is_open_at(timetable, now, carriage, station)
    (:platform(station), :carriage(carriage)) => is_open_at(timetable, now, carriage, station)
    (:platform(one), :platform(other)) => one == other
  }
}

// The only way to another station is to ride a carriage from one end of its leg to the other.
pub proof fn nobody_jumps(timetable: Timetable, now: Minute, from: Spot, to: Spot) {
  require now < closing and can_step(timetable, now, from, to)
  claim match (from.station(timetable, now), to.station(timetable, now + 1)) {
    (some(here), some(there)) => here == there
    (some(here), none) => to is :carriage(own) and timetable.working(own, now + 1).from == here
    (none, some(there)) => from is :carriage(own) and timetable.working(own, now).to == there
    (none, none) => from is :carriage(one)
      and to is :carriage(other)
      and timetable.working(one, now).is_same_train(timetable.working(other, now + 1))
  }
}

// Nobody is shut off from part of their own train, since one step always brings it nearer.
pub proof fn trains_can_be_walked(
  timetable: Timetable,
  now: Minute,
  own: Carriage,
  goal: Carriage,
) {
  require own != goal and timetable.working(own, now).is_same_train(timetable.working(goal, now))
  claim any next: Carriage {
    can_step(timetable, now, :carriage(own), :carriage(next))
      and (timetable.working(next, now).slot - timetable.working(goal, now).slot).abs()
        < (timetable.working(own, now).slot - timetable.working(goal, now).slot).abs()
  }
}

fn has_gangway(timetable: Timetable, now: Minute, one: Carriage, other: Carriage) -> Bool {
  (first, second) = (timetable.working(one, now), timetable.working(other, now))
  first.is_same_train(second) and (first.slot - second.slot).abs() == 1
}

fn is_open_at(timetable: Timetable, now: Minute, carriage: Carriage, station: Station) -> Bool {
  is_standing(now) and timetable.working(carriage, now).from == station
}
