// One day on the railway: the state of the game and its rules. It knows nothing about the screen.
import random
import ./cast
import ./passenger { Passenger }
import ./routes { Planner }
import ./timetable { Minute, Timetable, closing }
import ./travel { is_fair_minute }
import ./walking { Spot, can_step }

pub type Game {
  pub readonly planner: Frozen<Planner>,
  pub readonly passengers: List<Passenger>,
  pub readonly fiddler: Spot,
  pub readonly now: Minute = 0,
}
  // Everyone who is traveling still has a way to arrive on time.
  claim every passenger in @passengers { passenger.travel.is_on_course(@planner.timetable, @now) }

pub fn Game.new(day: u32) -> Game {
  var rng = random.new(day)
  planner = Planner.new(Timetable.new(edit rng))
  passengers = cast.passengers(planner, edit rng)
  Game { planner: Frozen.of(planner), passengers, fiddler: :platform(cast.first_station) }
}

pub proof fn nobody_is_late(game: Game, passenger: Passenger) {
  require game.passengers.has(passenger)
  claim if passenger.travel.whereabouts is :traveling(spot, journey) {
    game.now <= journey.due and if game.now == journey.due { spot == :platform(journey.to) }
  }
}

pub fn Game.timetable(self) -> read Timetable { @planner.timetable }

pub fn Game.is_over(self) -> Bool { @now == closing }

// Returns the positions in `passengers` of those who are at the spot.
pub fn Game.people_at(self, spot: Spot) -> List<Size> {
  var found = List<Size>()
  for id, passenger in @passengers {
    if passenger.is_at(spot) { found.push(id) }
  }

  found
}

pub fn Game.can_go_to(self, spot: Spot) -> Bool {
  not @is_over() and can_step(@timetable(), @now, @fiddler, spot)
}

pub fn Game.is_here(self, id: Size) -> Bool {
  id < @passengers.size and @passengers[id].is_at(@fiddler)
}

// The fiddler learns a passenger's name, tunes and destination.
pub fn Game.meet(edit self, id: Size) {
  require @is_here(id)

  @passengers[id].is_met = true
}

// Lets a minute pass, in which the fiddler walks to `to`, or stays there. Nothing else moves the
// clock or a person.
pub fn Game.pass_minute(edit self, to: Spot) {
  require @can_go_to(to)
  claim @now == old @now + 1 and @fiddler == to
  claim @passengers.size == old @passengers.size
  claim every id, before in old @passengers {
    is_fair_minute(before.travel, @passengers[id].travel, old @planner.timetable, old @now)
  }

  @passengers = @passengers.map(passenger => {
    Passenger { ..passenger, travel: passenger.travel.after_minute(@planner, @now, none) }
  })

  @fiddler = to
  @now += 1
}
