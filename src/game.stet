// One day on the railway: the state of the game and its rules. It knows nothing about the screen.
// This file has the state, and meeting and leading people. The parts in game/ have the rest.
import random
import ./booking { Booking, Offer }
import ./cast
import ./cost { Cost }
import ./gig { Advice, Directions, Gig, can_reach, can_wait_for_gig }
import ./music { Instrument, Tune }
import ./passenger { Passenger }
import ./performance { Performance, Played }
import ./routes { Planner, can_wait_for_way, has_way }
import ./timetable { Minute, Timetable, closing }
import ./travel { Promise, allows, allows_sooner, is_fair_minute, keeps_word, loses_no_time }
import ./walking { Spot, can_step }

part game/tunes, game/gigs, game/clock, game/proofs

pub type Game {
  pub readonly planner: Frozen<Planner>,
  pub readonly passengers: List<Passenger>,
  pub readonly fiddler: Spot,
  pub readonly now: Minute = 0,
  pub readonly performance: Performance? = none,
  pub readonly set_list: List<Played> = [],
  pub readonly booking: Booking? = none,
}
  // Everyone who is traveling still has a way to arrive on time.
  claim every passenger in @passengers { passenger.travel.is_on_course(@planner.timetable, @now) }

  claim every passenger in @passengers { passenger.has_no_repeats() }

  // Only musicians who've been met follow, and they're with the fiddler for as long as they do.
  claim every passenger in @passengers {
    if passenger.is_following {
      passenger.instrument is not none and passenger.is_met and passenger.is_at(@fiddler)
    }
  }

  // At every minute of a tune, all its parts are in the carriage where it began.
  claim if @performance is some(tune) {
    tune.is_cast(@passengers)
      and tune.is_together(@passengers, @fiddler)
      and tune.started <= @now < tune.ends()
  }

  // So is its audience, so a tune never draws anyone in from elsewhere.
  claim if @performance is some(tune) {
    every id in tune.audience { id < @passengers.size and @passengers[id].is_at(@fiddler) }
  }

  claim if @booking is some(booked) { booked.holds(@passengers, @planner, @now) }

  // Unless the fiddler drops it, a booking lasts until its minute, when all who promised are there.
  claim every method except [book, call_off] {
    if old @booking is some(booked) and @now == booked.offer.gig.at {
      @booking is none and every id in booked.offer.musicians {
        id < @passengers.size and @passengers[id].is_at(:carriage(booked.offer.gig.carriage))
      }
    } else {
      @booking == old @booking
    }
  }

  // The set list only changes at the last minute of a tune.
  claim every method {
    @set_list == old @set_list
      or (old @performance is some(tune)
        and @now == tune.ends()
        and tune.is_together(@passengers, @fiddler))
  }

  // The timetable never changes, and nobody moves or learns anything unless the clock moves too.
  claim every method { @planner.timetable == old @planner.timetable }
  claim every method {
    @now == old @now + 1 or (@now == old @now and @is_still(old @fiddler, old @passengers))
  }

  // Nobody changes instrument, or goes back to being a stranger.
  claim every method {
    @passengers.size == old @passengers.size and every id, before in old @passengers {
      @passengers[id].instrument == before.instrument
        and if before.is_met { @passengers[id].is_met }
    }
  }

  // Only one method moves the clock, so its claims cover every minute of the day.
  claim every method except [pass_minute] { @now == old @now }

  // The fiddler needs a gangway or an open door, like anyone else.
  claim every method {
    can_step(@planner.timetable, old @now, old @fiddler, @fiddler)
  }

  // Nobody starts or stops following, except as these three methods claim.
  claim every method except [invite, dismiss, pass_minute] {
    @has_same_followers(old @passengers, apart_from: none)
  }

  // Whatever the fiddler does, those in town come back exactly when `back_at` said, or not at all.
  claim every method {
    @passengers.size == old @passengers.size and every id, before in old @passengers {
      keeps_word(before.travel, old @now, @passengers[id].travel, @now, @planner)
    }
  }

  // Within a minute, a tune can begin, but it can't be backdated, recast or dropped.
  claim every method {
    @now != old @now
      or @performance == old @performance
      or (old @performance is none and @performance?.started == @now)
  }

spec fn Game.is_still(self, fiddler: Spot, earlier: [Passenger]) -> Bool {
  @fiddler == fiddler and @passengers.size == earlier.size and every id, before in earlier {
    @passengers[id].travel == before.travel and @passengers[id].tunes == before.tunes
  }
}

spec fn Game.has_same_followers(self, earlier: [Passenger], apart_from: Size?) -> Bool {
  @passengers.size == earlier.size and every id, before in earlier {
    apart_from == id or @passengers[id].is_following == before.is_following
  }
}

pub fn Game.new(day: u32) -> Game {
  var rng = random.new(day)
  planner = Planner.new(Timetable.new(edit rng))
  passengers = cast.passengers(planner, edit rng)
  Game { planner: Frozen.of(planner), passengers, fiddler: :platform(cast.first_station) }
}

pub fn Game.timetable(self) -> read Timetable { @planner.timetable }

pub fn Game.is_over(self) -> Bool { @now == closing }

// Returns the positions in `passengers` of those who are at the spot.
pub fn Game.people_at(self, spot: Spot) -> List<Size> {
  claim every id: Size {
    result.has(id) == (id < @passengers.size and @passengers[id].is_at(spot))
  }

  var found = List<Size>()
  for id, passenger in @passengers {
    if passenger.is_at(spot) { found.push(id) }
  }

  found
}

pub fn Game.followers(self) -> List<Size> {
  @people_at(@fiddler).filter(id => @passengers[id].is_following)
}

pub fn Game.can_go_to(self, spot: Spot) -> Bool {
  not @is_over() and can_step(@timetable(), @now, @fiddler, spot)
}

pub fn Game.is_here(self, id: Size) -> Bool {
  id < @passengers.size and @passengers[id].is_at(@fiddler)
}

// The fiddler learns a passenger's name, tunes and destination.
pub fn Game.meet(edit self, id: Size) {
  require @is_here(id)

  @passengers[id].is_met = true
}

// Why `invite` fails.
pub type InviteRefusal = not_a_musician | no_time

// Asks a passenger to come along. They refuse if they can't spare even a minute.
pub fn Game.invite(edit self, id: Size) {
  require @is_here(id) and @passengers[id].is_met
  claim @has_same_followers(old @passengers, apart_from: id)
  claim @passengers[id].is_following == (succeeds or (old @passengers)[id].is_following)
  claim succeeds
    == ((old @passengers)[id].instrument is not none and (old self).can_come(id, @fiddler))

  if @passengers[id].instrument is none { fail InviteRefusal.not_a_musician }
  if not @can_come(id, @fiddler) { fail InviteRefusal.no_time }
  @passengers[id].is_following = true
}

pub fn Game.dismiss(edit self, id: Size) {
  require @is_here(id)
  claim @has_same_followers(old @passengers, apart_from: id) and not @passengers[id].is_following

  @passengers[id].is_following = false
}

pub fn Game.can_come(self, id: Size, to: Spot) -> Bool {
  @passengers[id].travel.can_afford(@planner, @now, to, @promise_of(id))
}

// Returns how many minutes a passenger could stay where they are.
pub fn Game.spare(self, id: Size) -> Int {
  require id < @passengers.size
  claim never panics

  @passengers[id].travel.minutes_to_spare(@planner, @now, @promise_of(id))
}

// Returns the followers who can't come.
pub fn Game.left_behind(self, to: Spot) -> List<Size> {
  claim every id: Size {
    result.has(id)
      == (id < @passengers.size and @passengers[id].is_following and not @can_come(id, to))
  }

  @followers().filter(id => not @can_come(id, to))
}

// Returns what the fiddler would lose by stepping to another spot now.
pub fn Game.cost_of(self, to: Spot) -> Cost {
  claim result.ends_tune == (@performance is not none) and result.left_behind == @left_behind(to)
  claim result.loses_gig == (@can_make_gig(@fiddler, @now) and not @can_make_gig(to, @now + 1))

  loses_gig = @booking?.directions is some(directions)
    and directions.lead_from(@fiddler, @now)
    and not directions.lead_from(to, @now + 1)
  Cost { ends_tune: @performance is not none, left_behind: @left_behind(to), loses_gig }
}
