// A gig, and the way there from every spot at every minute.
import ./timetable { Carriage, Minute, Station, Timetable, closing, leg_minutes, standing_minutes }
import ./walking { Spot, all_spots, can_step, spot_count }

pub data Gig { carriage: Carriage, at: Minute }

pub fn Gig.spot(self) -> Spot { :carriage(@carriage) }

pub fn Gig.station(self, timetable: Timetable) -> Station { timetable.working(@carriage, @at).from }

const time_count = 8

// Returns the times that a gig can be booked for, which are the next few departures.
pub fn gig_times(now: Minute) -> List<Minute> {
  var times = List<Minute>()
  for minute in standing_minutes..closing by leg_minutes {
    if minute > now and times.size < time_count { times.push(minute) }
  }

  times
}

// Says whether the timetable offers a way from `from`, starting now, to be at the gig at its
// minute.
pub spec fn can_reach(timetable: Timetable, from: Spot, now: Minute, gig: Gig) -> Bool {
  decreases closing - now

  if now >= gig.at { return now == gig.at and from == :carriage(gig.carriage) }
  any next in all_spots {
    can_step(timetable, now, from, next) and can_reach(timetable, next, now + 1, gig)
  }
}

// The same, through no more than this many doors and gangways.
pub spec fn can_reach_in(
  timetable: Timetable,
  from: Spot,
  now: Minute,
  gig: Gig,
  moves: Int,
) -> Bool {
  decreases closing - now

  if moves < 0 { return false }
  if now >= gig.at { return now == gig.at and from == :carriage(gig.carriage) }
  any next in all_spots {
    can_step(timetable, now, from, next)
      and can_reach_in(timetable, next, now + 1, gig, moves - Int(next != from))
  }
}

// Anyone can wait where they are, so it does no harm to be somewhere early.
pub proof fn can_wait_for_gig(
  timetable: Timetable,
  from: Spot,
  now: Minute,
  later: Minute,
  gig: Gig,
) {
  require now <= later and can_reach(timetable, from, later, gig)
  decreases later - now
  claim can_reach(timetable, from, now, gig)

  if now < later { can_wait_for_gig(timetable, from, now + 1, later, gig) }
}

proof fn can_stay_for_gig(timetable: Timetable, now: Minute, gig: Gig) {
  require now <= gig.at
  decreases gig.at - now
  claim can_reach_in(timetable, :carriage(gig.carriage), now, gig, 0)

  if now < gig.at { can_stay_for_gig(timetable, now + 1, gig) }
}

// Where to be in a minute, and how many moves it takes in all.
data Way { next: Spot, moves: Size }

// The best way from each spot, starting at one minute.
type Row = [Way?; spot_count]

// The way has the fewest moves, and only begins with one if it can't be put off.
spec fn is_best(way: Way?, timetable: Timetable, from: Spot, now: Minute, gig: Gig) -> Bool {
  (way is not none) == can_reach(timetable, from, now, gig)
    and every moves: Int {
      (way is some(found) and found.moves <= moves)
        == can_reach_in(timetable, from, now, gig, moves)
    }
    and if way is some(found) and now < gig.at {
      can_step(timetable, now, from, found.next)
        and can_reach(timetable, found.next, now + 1, gig)
        and can_reach_in(timetable, found.next, now + 1, gig, found.moves - Int(found.next != from))
        and (found.next == from) == can_reach_in(timetable, from, now + 1, gig, found.moves)
    }
}

spec fn is_exact(row: Row, timetable: Timetable, now: Minute, gig: Gig) -> Bool {
  every from: Spot { is_best(row[from.number()], timetable, from, now, gig) }
}

// The rows run backward from the gig's minute.
spec fn are_exact(rows: [Row], timetable: Timetable, gig: Gig) -> Bool {
  rows.size <= gig.at + 1
    and every left in 0..rows.size { is_exact(rows[left], timetable, gig.at - left, gig) }
}

// The ways to one gig, for each minute from `since` on.
pub type Directions {
  pub readonly timetable: Timetable,
  pub readonly gig: Gig,
  pub readonly since: Minute,
  rows: List<Row>,
}
  claim @rows.size > @gig.at - @since and are_exact(@rows, @timetable, @gig)

pub fn Directions.new(take timetable: Timetable, gig: Gig, since: Minute) -> Directions {
  claim result.timetable == old timetable and result.gig == gig and result.since == since

  var last_row: Row = [none; spot_count]
  last_row[gig.spot().number()] = Way { next: gig.spot(), moves: 0 }
  var rows: List<Row> = [last_row]
  for left in 1..gig.at - since + 1 {
    invariant rows.size == left and are_exact(rows, timetable, gig)

    rows.push(row_before(rows[left - 1], timetable, gig.at - left, gig))
  }

  Directions { timetable, gig, since, rows }
}

fn row_before(later: Row, timetable: Timetable, now: Minute, gig: Gig) -> Row {
  proved require now < gig.at and is_exact(later, timetable, now + 1, gig)
  claim is_exact(result, timetable, now, gig)

  var row: Row = [none; spot_count]
  for number, from in all_spots { row[number] = best_way(from, later, timetable, now, gig) }

  row
}

fn best_way(from: Spot, later: Row, timetable: Timetable, now: Minute, gig: Gig) -> Way? {
  proved require now < gig.at and is_exact(later, timetable, now + 1, gig)
  claim is_best(result, timetable, from, now, gig)

  var best = later[from.number()].map(staying => Way { next: from, moves: staying.moves })
  for number, next in all_spots {
    invariant if later[from.number()] is some(staying) {
      best is some(found) and found.moves <= staying.moves
    }

    invariant every tried in 0..number {
      if later[tried] is some(onward) and can_step(timetable, now, from, all_spots[tried]) {
        best is some(found) and found.moves <= onward.moves + 1
      }
    }

    invariant if best is some(found) {
      can_step(timetable, now, from, found.next)
        and later[found.next.number()] is some(onward)
        and found.moves == onward.moves + Int(found.next != from)
        and if later[from.number()] is some(staying) {
          found.next == from or found.moves < staying.moves
        }
    }

    onward = later[number] else continue
    is_shorter = best is not some(found) or onward.moves + 1 < found.moves
    if is_shorter and can_step(timetable, now, from, next) {
      best = Way { next, moves: onward.moves + 1 }
    }
  }

  best
}

fn Directions.way(self, from: Spot, now: Minute) -> Way? {
  require @since <= now
  claim is_best(result, @timetable, from, now, @gig)

  if now > @gig.at { none } else { @rows[@gig.at - now][from.number()] }
}

pub fn Directions.lead_from(self, from: Spot, now: Minute) -> Bool {
  require @since <= now
  claim result == can_reach(@timetable, from, now, @gig)

  @way(from, now) is not none
}

// Returns where to be in a minute, on a way with the fewest moves.
pub fn Directions.step(self, from: Spot, now: Minute) -> Spot {
  require @since <= now < @gig.at
  proved require can_reach(@timetable, from, now, @gig)
  claim can_step(@timetable, now, from, result) and can_reach(@timetable, result, now + 1, @gig)

  (@way(from, now) else panic("there's a way")).next
}

// A move has the spot to step to, and the last minute to do it.
pub type Advice = stay | move(Spot, Minute) | too_late

pub fn Directions.advice(self, from: Spot, now: Minute) -> Advice {
  require @since <= now
  claim (result is :too_late) == not can_reach(@timetable, from, now, @gig)
  claim (result is :stay) == (from == :carriage(@gig.carriage) and now <= @gig.at)

  // The move can be made at that minute. Neither waiting for it nor making it early loses the gig.
  claim if result is :move(to, last) {
    now <= last < @gig.at
      and to != from
      and can_step(@timetable, last, from, to)
      and every minute: Minute {
        if now <= minute <= last {
          can_reach(@timetable, from, minute, @gig) and can_reach(@timetable, to, minute + 1, @gig)
        }
      }
  }

  // No way has fewer moves, and any that begins later has more.
  claim if result is :move(to, last) {
    every moves: Int {
      if can_reach_in(@timetable, from, now, @gig, moves) {
        can_reach_in(@timetable, to, last + 1, @gig, moves - 1)
      }
    }
  }

  claim if result is :move(_, last) {
    every moves: Int {
      if can_reach_in(@timetable, from, last + 1, @gig, moves) {
        can_reach_in(@timetable, from, now, @gig, moves - 1)
      }
    }
  }

  proof if now <= @gig.at { can_stay_for_gig(@timetable, now, @gig) }
  first = @way(from, now) else return :too_late
  for minute in now..@gig.at {
    invariant @way(from, minute)?.moves == first.moves

    next = @step(from, minute)
    if next == from { continue }

    prove every early: Minute {
      if early <= minute {
        can_reach(@timetable, from, early, @gig) and can_reach(@timetable, next, early + 1, @gig)
      }
    } by {
      can_wait_for_gig(@timetable, from, early, minute, @gig)
      can_wait_for_gig(@timetable, next, early + 1, minute + 1, @gig)
    }

    prove can_reach_in(@timetable, next, minute + 1, @gig, first.moves - 1)
    prove is_best(@way(next, minute + 1), @timetable, next, minute + 1, @gig)
    prove not can_reach_in(@timetable, from, minute + 1, @gig, first.moves)
    prove is_best(@way(from, minute + 1), @timetable, from, minute + 1, @gig)
    return :move(next, minute)
  }

  :stay
}
