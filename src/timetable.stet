// The railway, and where each carriage is at each minute of the day.
//
// The day is cut into legs of a quarter of an hour. In each, every train stands at a station and
// then runs to the next. Trains are split and joined as they arrive.
import random

pub const leg_minutes = 15
pub const standing_minutes = 5
const leg_count = 33

// The day ends as the last leg's trains would have left.
pub const closing = (leg_count - 1) * leg_minutes + standing_minutes
const opening_on_clock = 8 * 60 + 55

// Minutes since the day began.
pub type Minute = Int where 0 <= it <= closing

pub fn clock(minute: Minute) -> Text {
  on_clock = opening_on_clock + minute
  "{(on_clock / 60).zero_pad(2)}:{(on_clock % 60).zero_pad(2)}"
}

pub fn is_standing(minute: Minute) -> Bool { minute % leg_minutes < standing_minutes }

pub fn leg_start(minute: Minute) -> Minute { minute - minute % leg_minutes }

// Two branches meet at each end of a main line. `column` counts stations from the west.
pub table Station | title: Str  | column: Int | is_terminus: Bool {
  highfell        | "Highfell"  | 0           | true
  saltby          | "Saltby"    | 0           | true
  alder           | "Alder Jn"  | 1           | false
  midford         | "Midford"   | 2           | false
  crow            | "Crow Jn"   | 3           | false
  eastwick        | "Eastwick"  | 4           | true
  sandmouth       | "Sandmouth" | 4           | true
}

pub type Carriage = a | b | c | d | e | f | g | h

pub fn Carriage.letter(self) -> Text { @name.upper_ascii() }

// Every platform has a track on each side, with room for four carriages.
pub type Track = upper | lower
pub const slot_count = 4
pub type Slot = Int where 0 <= it < slot_count

// What one carriage does in one leg.
pub data Working { from: Station, to: Station, track: Track, slot: Slot }

pub fn Working.is_same_train(self, other: Working) -> Bool {
  @from == other.from and @to == other.to and @track == other.track
}

pub fn Working.is_eastbound(self) -> Bool { @to.column > @from.column }

// A leg has a working for each carriage.
type Leg = List<Working> where it.size == 8

// Real carriages could run the leg: each has its own place, and goes to a neighboring station.
spec fn is_runnable(leg: Leg) -> Bool {
  every one in 0..8 {
    (leg[one].to.column - leg[one].from.column).abs() == 1 and every other in 0..8 {
      one == other or leg[one].track != leg[other].track or leg[one].slot != leg[other].slot
    }
  }
}

// A train has no gaps, so whatever is between two of its carriages is part of it too.
spec fn has_whole_trains(leg: Leg) -> Bool {
  every west in leg {
    every east in leg {
      if west.is_same_train(east) and west.slot < east.slot {
        any next in leg { next.is_same_train(west) and next.slot == west.slot + 1 }
      }
    }
  }
}

spec fn follows_on(earlier: Leg, later: Leg) -> Bool {
  every carriage: Carriage { later[Int(carriage)].from == earlier[Int(carriage)].to }
}

pub type Timetable { legs: List<Leg> } where legs.size == leg_count
  claim every leg in @legs { is_runnable(leg) and has_whole_trains(leg) }

  // Every carriage leaves from the station where it arrived.
  claim every number in 1..@legs.size { follows_on(@legs[number - 1], @legs[number]) }

pub fn Timetable.working(self, carriage: Carriage, minute: Minute) -> Working {
  @legs[minute / leg_minutes][Int(carriage)]
}

// A carriage only changes its train as it arrives, and then leaves from that same station.
pub proof fn carriages_never_jump(timetable: Timetable, carriage: Carriage, now: Minute) {
  require now < closing
  claim if (now + 1) % leg_minutes == 0 {
    timetable.working(carriage, now + 1).from == timetable.working(carriage, now).to
  } else {
    timetable.working(carriage, now + 1) == timetable.working(carriage, now)
  }
}

// Returns the carriages of the train that this one is in, from west to east.
pub fn Timetable.train(self, carriage: Carriage, minute: Minute) -> List<Carriage> {
  own = @working(carriage, minute)
  Carriage.all
    .filter(other => @working(other, minute).is_same_train(own))
    .sorted_by(other => @working(other, minute).slot)
}

// Returns the end of the line that the carriage reaches next, or none if its day is done.
pub fn Timetable.bound_for(self, carriage: Carriage, minute: Minute) -> Station? {
  for start in leg_start(minute)..leg_start(closing) by leg_minutes {
    to = @working(carriage, start).to
    if to.is_terminus { return to }
  }

  none
}

// The four carriages on one track. On the branches they run as two trains, cut before slot `cut`.
data Rake { carriages: [Carriage; slot_count], cut: Slot = 2, is_west_part_north: Bool = true }

fn Rake.choose_cut(edit self, edit rng: random.Rng) {
  @cut = [1, 2, 2, 3][rng.below(4)]
  @is_west_part_north = rng.chance(0.5)
}

// Returns the station in this column of the map that the carriage in `slot` calls at.
fn Rake.station(self, slot: Slot, column: Int) -> Station {
  is_north = (slot < @cut) == @is_west_part_north
  match column {
    0 => if is_north { :highfell } else { :saltby }
    1 => :alder
    2 => :midford
    3 => :crow
    else => if is_north { :eastwick } else { :sandmouth }
  }
}

// A rake crosses the map in four legs, and then turns back. The two start from opposite ends.
fn column_at(track: Track, leg: Size) -> Int {
  (4 - (leg + if track is :upper { 4 } else { 0 }) % 8).abs()
}

pub fn Timetable.new(edit rng: random.Rng) -> Timetable {
  var rakes = [Rake { carriages: [:a, :b, :c, :d] }, Rake { carriages: [:e, :f, :g, :h] }]
  var legs = List<Leg>()
  for leg in 0..leg_count {
    invariant legs.size == leg and has_each_carriage_once(rakes)
    invariant every done in legs { is_runnable(done) and has_whole_trains(done) }
    invariant every number in 1..leg { follows_on(legs[number - 1], legs[number]) }
    invariant if leg > 0 { are_waiting(rakes, legs[leg - 1], leg) }

    // The rakes meet at Midford, where they usually trade the carriages at one end.
    if leg % 4 == 2 and rng.chance(0.7) {
      end = if rng.chance(0.5) { 0 } else { slot_count - 1 }
      swap(edit rakes[0].carriages[end], edit rakes[1].carriages[end])
    }

    if leg % 4 == 3 {
      for edit rake in rakes { rake.choose_cut(edit rng) }
    }

    prove if leg > 0 { are_waiting(rakes, legs[leg - 1], leg) }
    legs.push(find_workings(rakes, leg))
  }

  Timetable { legs }
}

spec fn has_each_carriage_once(rakes: [Rake; 2]) -> Bool {
  every carriage: Carriage {
    (
      rakes[0].carriages.count(each => each == carriage)
        + rakes[1].carriages.count(each => each == carriage)
    ) == 1
  }
}

// Each carriage ended the leg `before` where its rake would have it begin leg `number`.
spec fn are_waiting(rakes: [Rake; 2], before: Leg, number: Size) -> Bool {
  every track: Track {
    every slot in 0..slot_count {
      rake = rakes[Int(track)]
      before[Int(rake.carriages[slot])].to == rake.station(slot, column_at(track, number))
    }
  }
}

spec fn is_placed(rakes: [Rake; 2], carriage: Carriage, working: Working, leg: Size) -> Bool {
  rake = rakes[Int(working.track)]
  rake.carriages[working.slot] == carriage
    and working.from == rake.station(working.slot, column_at(working.track, leg))
    and working.to == rake.station(working.slot, column_at(working.track, leg + 1))
}

fn find_workings(rakes: [Rake; 2], leg: Size) -> Leg {
  proved require has_each_carriage_once(rakes)
  claim every carriage: Carriage { is_placed(rakes, carriage, result[Int(carriage)], leg) }
  claim is_runnable(result)
  claim are_waiting(rakes, result, leg + 1)
  claim has_whole_trains(result)

  workings = Carriage.all.map(carriage => find_working(rakes, carriage, leg))
  prove every carriage: Carriage { is_placed(rakes, carriage, workings[Int(carriage)], leg) }
  prove every track: Track {
    every slot in 0..slot_count {
      working = workings[Int(rakes[Int(track)].carriages[slot])]
      working.track == track and working.slot == slot
    }
  }

  prove every west in workings {
    every east in workings {
      if west.is_same_train(east) and west.slot < east.slot {
        next = workings[Int(rakes[Int(west.track)].carriages[west.slot + 1])]
        next.is_same_train(west) and next.slot == west.slot + 1
      }
    }
  }

  workings
}

fn find_working(rakes: [Rake; 2], carriage: Carriage, leg: Size) -> Working {
  claim is_placed(rakes, carriage, result, leg)

  track: Track = if rakes[0].carriages.has(carriage) { :upper } else { :lower }
  rake = rakes[Int(track)]
  slot = rake.carriages.find(carriage) else panic("every carriage is in a rake")
  from = rake.station(slot, column_at(track, leg))
  Working { from, to: rake.station(slot, column_at(track, leg + 1)), track, slot }
}
