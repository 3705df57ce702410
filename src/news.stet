// Puts what happens into words.
import ./game { Game, Refusal }
import ./music { Tune }
import ./passenger { Passenger }
import ./timetable {
  Carriage, Station, clock, closing, is_standing, leg_minutes, leg_start, standing_minutes,
}
import ./walking { Spot }

// Joins the words as in "A, B and C".
pub fn listed(words: [Text]) -> Text {
  last = words.last() else return ""
  if words.size == 1 { last } else { "{words[..words.size - 1].join(", ")} and {last}" }
}

const purposes = [
  "a wedding", "the dentist", "a sheepdog trial", "my aunt's tea", "a job interview",
  "the cheese fair", "a swimming lesson", "an auction", "a christening", "the chess club",
  "a parcel", "a first date", "a hat fitting",
]

pub fn introduction(passenger: Passenger) -> Text {
  var words = "“I'm {passenger.name}."
  if passenger.instrument is some(instrument) {
    known = Tune.all.filter(tune => passenger.knows(tune))
    tunes = listed(known.map(tune => "the {tune.short_title}"))
    words.add(" I play {tunes} on the {instrument.name}.")
  }

  if passenger.travel.whereabouts is :traveling(_, journey) {
    purpose = purposes[(journey.due + passenger.name.bytes.sum(byte => Int(byte))) % purposes.size]
    words.add(" I have to be in {journey.to.title} by {clock(journey.due)}, for {purpose}.")
  }

  words + "”"
}

// Returns a traveling passenger's deadline, as in "Saltby by 10:15".
fn deadline(passenger: Passenger) -> Text {
  :traveling(_, journey) = passenger.travel.whereabouts else panic("only travelers are spoken to")
  "{journey.to.title} by {clock(journey.due)}"
}

pub fn agreement(passenger: Passenger) -> Text {
  "{passenger.name}: “Lead on, as long as I can make {deadline(passenger)}.”"
}

pub fn refusal(passenger: Passenger, reason: Refusal) -> Text {
  match reason {
    :not_a_musician => "{passenger.name}: “I can't play a note, but I'd love to listen.”"
    :no_time => "{passenger.name}: “Sorry, I can't stop. I need {deadline(passenger)}.”"
  }
}

pub fn warning(names: [Text]) -> Text {
  "{listed(names)} would be late from there. Press again to go on without them."
}

// Returns the goodbyes of those who stopped following in the last minute.
pub fn farewells(before: Game, after: Game) -> List<Text> {
  before.followers().filter(id => not after.passengers[id].is_following).map(id => {
    passenger = before.passengers[id]
    "{passenger.name}: “I must go, to make {deadline(passenger)}.”"
  })
}

// Returns what the guard calls out, if the fiddler's train has just left or arrived.
pub fn announcement(game: Game) -> Text? {
  :carriage(carriage) = game.fiddler else return none
  if game.is_over() { return none }

  timetable = game.timetable()
  working = timetable.working(carriage, game.now)
  train = timetable.train(carriage, game.now)
  match game.now % leg_minutes {
    0 => {
      changes = shunting(timetable.train(carriage, game.now - 1), train)
      "This is {working.from.title}{changes}."
    }
    minute if minute == standing_minutes => {
      changes = shunting(train, timetable.train(carriage, leg_start(game.now) + leg_minutes))
      "Next stop {working.to.title}{changes}."
    }
    else => none
  }
}

fn shunting(before: [Carriage], after: [Carriage]) -> Text {
  lost = listed(before.filter(each => not after.has(each)).map(each => each.letter()))
  gained = listed(after.filter(each => not before.has(each)).map(each => each.letter()))
  match (lost.is_empty(), gained.is_empty()) {
    (true, true) => ""
    (true, false) => ", where we join up with {gained}"
    (false, true) => ", where the train splits and we part from {lost}"
    (false, false) => ", where we exchange {lost} for {gained}"
  }
}

// Says where the fiddler is, and what happens next.
pub fn position(game: Game) -> Text {
  match game.fiddler {
    :platform(station) => "On the platform at {station.title}, {next_train(game, station)}"
    :carriage(carriage) => {
      working = game.timetable().working(carriage, game.now)
      start = leg_start(game.now)
      if start == leg_start(closing) {
        "At {working.from.title}, where the day ends"
      } else if is_standing(game.now) {
        "At {working.from.title}, leaving {clock(start + standing_minutes)} for {working.to.title}"
      } else {
        "On the way to {working.to.title}, arriving {clock(start + leg_minutes)}"
      }
    }
  }
}

fn next_train(game: Game, station: Station) -> Text {
  for minute in game.now..leg_start(closing) {
    if Carriage.all.any(each => Spot.carriage(each).station(game.timetable(), minute) == station) {
      return "next train leaves {clock(leg_start(minute) + standing_minutes)}"
    }
  }

  "no more trains today"
}

expect listed(["A"]) == "A" and listed(["A", "B", "C"]) == "A, B and C"
