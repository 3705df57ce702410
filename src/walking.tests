import ./testing/samples { timetable_for }

// Every day begins with A and B at Highfell, and C and D at Saltby. They join at Alder at 15.
fn steps_from(from: Spot, now: Minute) -> List<Spot> {
  timetable = timetable_for(1)
  all_spots.filter(to => to != from and can_step(timetable, now, from, to))
}

test "doors are open only while a train stands" {
  expect steps_from(:platform(:highfell), 4) == [:carriage(:a), :carriage(:b)]
  expect steps_from(:platform(:highfell), 5).is_empty()
  expect steps_from(:carriage(:a), 4) == [:carriage(:b), :platform(:highfell)]
  expect steps_from(:carriage(:a), 5) == [:carriage(:b)]
}

test "a gangway opens when two trains join" {
  expect steps_from(:carriage(:b), 14) == [:carriage(:a)]
  expect steps_from(:carriage(:b), 15) == [:carriage(:a), :carriage(:c), :platform(:alder)]
}

test "both trains can be boarded at Midford" {
  expect steps_from(:platform(:midford), 30).size == 8
}

// The screen draws each train from `Timetable.train`, and each platform from `Spot.station`.
test "the ways out of a carriage are its neighbors in the train, and any platform beside it" (
  seed: u32,
  now: Minute,
) {
  timetable = timetable_for(seed)
  for own in Carriage.all {
    train = timetable.train(own, now)
    at = train.find(own) else panic("a carriage is in its own train")
    for to in all_spots {
      is_open = match to {
        :carriage(other) => train.find(other) is some(index) and (index - at).abs() <= 1
        :platform(station) => Spot.carriage(own).station(timetable, now) == station
      }

      expect can_step(timetable, now, :carriage(own), to) == is_open
      expect can_step(timetable, now, to, :carriage(own)) == is_open
    }
  }
}
