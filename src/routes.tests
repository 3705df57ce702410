import ./testing/samples { planner_for }
import ./timetable { Carriage, Working }

test "the first train from Highfell reaches Midford at minute 30" {
  planner = planner_for(1)
  expect planner.soonest(:platform(:highfell), 4, :midford) == 31
  expect planner.soonest(:platform(:highfell), 5, :midford) == 91  // The next is an hour later.
  expect planner.soonest(:platform(:highfell), closing - 30, :midford) > closing
}

test "following the best steps arrives just when the planner said" (
  seed: u32,
  start: Spot,
  at: Minute,
  to: Station,
) {
  planner = planner_for(seed % 50)
  soonest = planner.soonest(start, at, to)
  if soonest > closing { return }

  var spot = start
  for now in at..soonest {
    expect spot != :platform(to)
    spot = planner.best_step(spot, now, to, next => next.number())
  }

  expect spot == :platform(to)
}

// A plain version, which spreads forward through the day and shares no rule with the planner.
fn plain_soonest(timetable: Timetable, start: Spot, at: Minute, to: Station) -> Int? {
  var reached: List<Spot> = [start]
  for now in at..=closing {
    if reached.has(:platform(to)) { return now }

    before = copy reached
    for carriage in Carriage.all {
      own = timetable.working(carriage, now)
      is_aboard = before.has(:carriage(carriage))
      if now % 15 < 5 {
        if is_aboard { reached.push_unique(:platform(own.from)) }
        if before.has(:platform(own.from)) { reached.push_unique(:carriage(carriage)) }
      }

      for next in Carriage.all {
        other = timetable.working(next, now)
        is_coupled =
          other == Working { ..own, slot: other.slot } and (other.slot - own.slot).abs() == 1
        if is_aboard and is_coupled { reached.push_unique(:carriage(next)) }
      }
    }
  }

  none
}

test "the planner agrees with a plain search" (seed: u32, start: Spot, at: Minute) {
  planner = planner_for(seed)
  for to in Station.all {
    expect Minute.of(planner.soonest(start, at, to))
      == plain_soonest(planner.timetable, start, at, to)
  }
}
