import ./testing/samples { timetable_for }

expect clock(0) == "08:55" and clock(standing_minutes) == "09:00" and clock(closing) == "17:00"
expect is_standing(4) and not is_standing(5) and not is_standing(14) and is_standing(15)

test "a carriage leaves from where it arrived, for a station next to it" (seed: u32) {
  timetable = timetable_for(seed)
  for start in leg_minutes..closing by leg_minutes {
    for carriage in Carriage.all {
      working = timetable.working(carriage, start)
      expect working.from == timetable.working(carriage, start - 1).to
      expect (working.from.column - working.to.column).abs() == 1
    }
  }
}

test "a train's carriages are side by side, and no two share a slot" (seed: u32, minute: Minute) {
  timetable = timetable_for(seed)
  workings = Carriage.all.map(carriage => timetable.working(carriage, minute))
  expect Set.of(workings.map(working => (Int(working.track), working.slot))).size == 8
  for carriage in Carriage.all {
    slots = timetable.train(carriage, minute).map(each => timetable.working(each, minute).slot)
    expect slots[slots.size - 1] - slots[0] == slots.size - 1
  }
}

test "two trains join at one junction, and split at the other" (seed: u32) {
  timetable = timetable_for(seed)
  expect timetable.train(:b, 14) == [:a, :b]
  expect timetable.train(:b, 15) == [:a, :b, :c, :d]
  expect timetable.train(:b, 44).size == 4 and timetable.train(:b, 45).size < 4
  expect timetable.bound_for(:b, 0) == timetable.working(:b, 45).to
  expect timetable.bound_for(:b, closing - 1) is none
}

test "trains trade carriages at Midford" {
  timetable = timetable_for(1)
  expect any minute in 30..closing by 60 {
    timetable.train(:b, minute - 1) != timetable.train(:b, minute)
  }
}
