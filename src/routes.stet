// Works out how soon each station can be reached, from every spot at every minute.
import ./timetable { Minute, Station, Timetable, closing }
import ./walking { Spot, all_spots, can_step, spot_count }

// Says whether the timetable offers a way from `from`, starting now, to be at `to` by `due`.
pub spec fn has_way(
  timetable: Timetable,
  from: Spot,
  now: Minute,
  to: Station,
  due: Minute,
) -> Bool {
  decreases closing - now

  if now > due { return false }
  if from == :platform(to) { return true }
  now < due and any next in all_spots {
    can_step(timetable, now, from, next) and has_way(timetable, next, now + 1, to, due)
  }
}

// Anyone can wait where they are, so a way that's there later is there now too.
pub proof fn can_wait_for_way(
  timetable: Timetable,
  from: Spot,
  now: Minute,
  later: Minute,
  to: Station,
  due: Minute,
) {
  require now <= later and has_way(timetable, from, later, to, due)
  decreases later - now
  claim has_way(timetable, from, now, to, due)

  if now < later { can_wait_for_way(timetable, from, now + 1, later, to, due) }
}

// This stands for the time of arrival where there's no way to arrive today.
const not_today = closing + 1

// The soonest arrival at one station from each spot, starting at one minute.
type Row = [Int; spot_count]

spec fn is_exact(row: Row, timetable: Timetable, now: Minute, to: Station) -> Bool {
  every from: Spot {
    row[from.number()] >= now and every due: Minute {
      (row[from.number()] <= due) == has_way(timetable, from, now, to, due)
    }
  }
}

// The rows run backward from the end of the day.
spec fn are_exact(rows: [Row], timetable: Timetable, to: Station) -> Bool {
  rows.size <= closing + 1
    and every left in 0..rows.size { is_exact(rows[left], timetable, closing - left, to) }
}

pub type Planner { pub readonly timetable: Timetable, rows_by_station: List<List<Row>> }
  claim @rows_by_station.size == 7
  claim every to: Station {
    @rows_by_station[Int(to)].size == closing + 1
      and are_exact(@rows_by_station[Int(to)], @timetable, to)
  }

pub fn Planner.new(take timetable: Timetable) -> Planner {
  rows_by_station = Station.all.map(to => rows_to(timetable, to))
  Planner { timetable, rows_by_station }
}

fn rows_to(timetable: Timetable, to: Station) -> List<Row> {
  claim result.size == closing + 1 and are_exact(result, timetable, to)

  var last_row = [not_today; spot_count]
  last_row[Spot.platform(to).number()] = closing
  var rows: List<Row> = [last_row]
  for left in 1..closing + 1 {
    rows.push(row_before(rows[left - 1], timetable, closing - left, to))
  }

  rows
}

fn row_before(later: Row, timetable: Timetable, now: Minute, to: Station) -> Row {
  proved require now < closing and is_exact(later, timetable, now + 1, to)
  claim is_exact(result, timetable, now, to)

  var row = [not_today; spot_count]
  for number, from in all_spots { row[number] = soonest_from(from, later, timetable, now, to) }

  row
}

fn soonest_from(from: Spot, later: Row, timetable: Timetable, now: Minute, to: Station) -> Int {
  proved require now < closing and is_exact(later, timetable, now + 1, to)
  claim result >= now
  claim every due: Minute { (result <= due) == has_way(timetable, from, now, to, due) }

  if from == :platform(to) { return now }

  var soonest = not_today
  for number, next in all_spots {
    invariant every due: Minute {
      (soonest <= due) == any tried in 0..number {
        can_step(timetable, now, from, all_spots[tried])
          and has_way(timetable, all_spots[tried], now + 1, to, due)
      }
    }

    if can_step(timetable, now, from, next) { soonest = min(soonest, later[next.number()]) }
  }

  soonest
}

// Returns the soonest time to be at `to`, or a time after closing if it can't be reached today.
pub fn Planner.soonest(self, from: Spot, now: Minute, to: Station) -> Int {
  claim result >= now
  claim every due: Minute { (result <= due) == has_way(@timetable, from, now, to, due) }

  @rows_by_station[Int(to)][closing - now][from.number()]
}

// Returns the first step of a quickest way. Of those, it chooses the spot that's least disliked.
pub fn Planner.best_step(
  self,
  from: Spot,
  now: Minute,
  to: Station,
  dislike: fn(Spot) -> Int,
) -> Spot {
  require now < closing
  claim can_step(@timetable, now, from, result)
  claim every due: Minute {
    if from != :platform(to) and has_way(@timetable, from, now, to, due) {
      has_way(@timetable, result, now + 1, to, due)
    }
  }

  var best = from
  for next in all_spots {
    invariant can_step(@timetable, now, from, best)

    if not can_step(@timetable, now, from, next) { continue }
    delay = @soonest(next, now + 1, to) - @soonest(best, now + 1, to)
    if delay < 0 or (delay == 0 and dislike(next) < dislike(best)) { best = next }
  }

  best
}
