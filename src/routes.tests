import random

fn planner_for(seed: u32) -> Planner {
  var rng = random.new(seed)
  Planner.new(Timetable.new(edit rng))
}

test "the first train from Highfell reaches Midford at minute 30" {
  planner = planner_for(1)
  expect planner.soonest(:platform(:highfell), 4, :midford) == 31
  expect planner.soonest(:platform(:highfell), 5, :midford) == 91  // The next is an hour later.
  expect planner.soonest(:platform(:highfell), closing - 30, :midford) > closing
}

test "following the best steps arrives just when the planner said" (
  seed: u32,
  start: Spot,
  at: Minute,
  to: Station,
) {
  planner = planner_for(seed % 50)
  soonest = planner.soonest(start, at, to)
  if soonest > closing { return }

  var spot = start
  for now in at..soonest {
    expect spot != :platform(to)
    spot = planner.best_step(spot, now, to, next => next.number())
  }

  expect spot == :platform(to)
}
