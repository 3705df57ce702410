import ./testing/samples { planner_for }
import ./timetable { Carriage }

// Carriage A stands at Midford from minute 30, and its doors close at 35.
fn bound_for_midford(due: Minute) -> Travel {
  Travel { whereabouts: :traveling(:carriage(:a), Journey { to: :midford, due }) }
}

test "a passenger stays aboard when asked, until the last minute that gets them there" {
  planner = planner_for(1)
  expect bound_for_midford(31).minutes_to_spare(planner, 20) == 10
  expect bound_for_midford(40).minutes_to_spare(planner, 20) == 14

  travel = bound_for_midford(40)
  expect travel.after_minute(planner, 33, Spot.carriage(:a)).spot() == Spot.carriage(:a)
  expect travel.after_minute(planner, 34, Spot.carriage(:a)).spot() == Spot.platform(:midford)
}

test "with an hour in hand, a passenger rides past their stop and back" {
  expect bound_for_midford(95).minutes_to_spare(planner_for(1), 20) == 74
}

test "nobody can stay past closing, or has time to spare in town" {
  planner = planner_for(1)
  waiting = Travel {
    whereabouts: :traveling(:platform(:crow), Journey { to: :crow, due: closing }),
  }

  expect waiting.minutes_to_spare(planner, closing - 3) == 3
  expect waiting.minutes_to_spare(planner, closing) == 0
  expect Travel { whereabouts: :in_town(:crow), visit: 9 }.minutes_to_spare(planner, 0) == 0
}

test "left alone, a passenger gets off at once, visits the town and sets out again" {
  planner = planner_for(1)
  errands: List<Errand> = [Errand { to: :alder, slack: 10, visit: 0 }]
  var travel = Travel { ..bound_for_midford(200), errands, visit: 20 }
  for now in 30..52 { travel = travel.after_minute(planner, now, none) }
  expect travel.whereabouts == :in_town(:midford)

  travel = travel.after_minute(planner, 52, none)
  expect travel.whereabouts == :traveling(:platform(:midford), Journey { to: :alder, due: 116 })
}

test "nobody sets out after the last train" {
  errands: List<Errand> = [Errand { to: :eastwick, slack: 0, visit: 0 }]
  expect set_out(:saltby, errands, planner_for(1), closing - 30).whereabouts == :in_town(:saltby)
}

test "however a passenger is led about, they arrive on time" (
  seed: u8,
  from: Station,
  errand: Errand,
  requests: List<Spot>,
) {
  planner = planner_for(seed)
  var travel = set_out(from, [errand], planner, 0)
  :traveling(_, journey) = travel.whereabouts else panic("every station can be reached")
  for now in 0..journey.due {
    asked = if requests.is_empty() { travel.spot() } else { requests[now % requests.size] }
    travel = travel.after_minute(planner, now, asked)
  }

  expect travel.spot() == Spot.platform(errand.to) or travel.whereabouts == :in_town(errand.to)
}

test "a passenger boards at once, in their favorite part of the train" {
  planner = planner_for(1)
  for (favorite_slot, carriage) in [(2, Carriage.c), (3, Carriage.d)] {
    travel =
      set_out(:saltby, [Errand { to: :midford, slack: 0, visit: 0, favorite_slot }], planner, 0)
    expect travel.after_minute(planner, 0, none).spot() == Spot.carriage(carriage)
  }
}
