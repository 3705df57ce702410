// One day on the railway: the state of the game and its rules. It knows nothing about the screen.
import random
import ./cast
import ./passenger { Passenger }
import ./routes { Planner, has_way }
import ./timetable { Minute, Timetable, closing }
import ./travel { is_fair_minute }
import ./walking { Spot, can_step }

pub type Game {
  pub readonly planner: Frozen<Planner>,
  pub readonly passengers: List<Passenger>,
  pub readonly fiddler: Spot,
  pub readonly now: Minute = 0,
}
  // Everyone who is traveling still has a way to arrive on time.
  claim every passenger in @passengers { passenger.travel.is_on_course(@planner.timetable, @now) }

  // Only musicians follow, and they're with the fiddler for as long as they do.
  claim every passenger in @passengers {
    if passenger.is_following {
      passenger.instrument is not none and passenger.is_at(@fiddler)
    }
  }

pub type Refusal = not_a_musician | no_time

pub fn Game.new(day: u32) -> Game {
  var rng = random.new(day)
  planner = Planner.new(Timetable.new(edit rng))
  passengers = cast.passengers(planner, edit rng)
  Game { planner: Frozen.of(planner), passengers, fiddler: :platform(cast.first_station) }
}

pub proof fn nobody_is_late(game: Game, passenger: Passenger) {
  require game.passengers.has(passenger)
  claim if passenger.travel.whereabouts is :traveling(spot, journey) {
    game.now <= journey.due and if game.now == journey.due { spot == :platform(journey.to) }
  }
}

pub fn Game.timetable(self) -> read Timetable { @planner.timetable }

pub fn Game.is_over(self) -> Bool { @now == closing }

// Returns the positions in `passengers` of those who are at the spot.
pub fn Game.people_at(self, spot: Spot) -> List<Size> {
  var found = List<Size>()
  for id, passenger in @passengers {
    if passenger.is_at(spot) { found.push(id) }
  }

  found
}

pub fn Game.followers(self) -> List<Size> {
  @people_at(@fiddler).filter(id => @passengers[id].is_following)
}

pub fn Game.can_go_to(self, spot: Spot) -> Bool {
  not @is_over() and can_step(@timetable(), @now, @fiddler, spot)
}

pub fn Game.is_here(self, id: Size) -> Bool {
  id < @passengers.size and @passengers[id].is_at(@fiddler)
}

// The fiddler learns a passenger's name, tunes and destination.
pub fn Game.meet(edit self, id: Size) {
  require @is_here(id)

  @passengers[id].is_met = true
}

// Asks a passenger to come along. They refuse if they can't spare even a minute.
pub fn Game.invite(edit self, id: Size) {
  require @is_here(id)
  claim @passengers.size == old @passengers.size
  claim if succeeds { @passengers[id].is_following }
  claim succeeds
    == ((old @passengers)[id].instrument is not none and (old self).can_come(id, @fiddler))

  if @passengers[id].instrument is none { fail Refusal.not_a_musician }
  if not @can_come(id, @fiddler) { fail Refusal.no_time }
  @passengers[id].is_following = true
}

pub fn Game.dismiss(edit self, id: Size) {
  require @is_here(id)

  @passengers[id].is_following = false
}

pub fn Game.can_come(self, id: Size, to: Spot) -> Bool {
  @passengers[id].travel.can_afford(@planner, @now, to)
}

// Lets a minute pass, in which the fiddler walks to `to`, or stays there. Nothing else moves the
// clock or a person.
pub fn Game.pass_minute(edit self, to: Spot) {
  require @can_go_to(to)
  claim @now == old @now + 1 and @fiddler == to
  claim @passengers.size == old @passengers.size
  claim every id, before in old @passengers {
    is_fair_minute(before.travel, @passengers[id].travel, old @planner.timetable, old @now)
  }

  // A follower comes along if the timetable still offers a way from there, and only then.
  claim every id, before in old @passengers {
    if before.is_following and before.travel.whereabouts is :traveling(_, journey) {
      @passengers[id].is_at(to)
        == has_way(old @planner.timetable, to, @now, journey.to, journey.due)
    }
  }

  claim every id, before in old @passengers {
    @passengers[id].is_following == (before.is_following and @passengers[id].is_at(to))
  }

  @passengers = @passengers.map(passenger => passenger.after_minute(@planner, @now, to))

  @fiddler = to
  @now += 1
}
