// One day on the railway: the state of the game and its rules. It knows nothing about the screen.
import random
import ./booking { Booking, Offer }
import ./cast
import ./cost { Cost }
import ./gig { Advice, Directions, Gig, can_reach, can_wait_for_gig }
import ./music { Instrument, Tune }
import ./passenger { Passenger }
import ./performance { Performance, Played }
import ./routes { Planner, can_wait_for_way, has_way }
import ./timetable { Minute, Timetable, closing }
import ./travel { Promise, allows, allows_sooner, is_fair_minute, keeps_word, loses_no_time }
import ./walking { Spot, can_step }

part game/proofs

pub type Game {
  pub readonly planner: Frozen<Planner>,
  pub readonly passengers: List<Passenger>,
  pub readonly fiddler: Spot,
  pub readonly now: Minute = 0,
  pub readonly performance: Performance? = none,
  pub readonly set_list: List<Played> = [],
  pub readonly booking: Booking? = none,
}
  // Everyone who is traveling still has a way to arrive on time.
  claim every passenger in @passengers { passenger.travel.is_on_course(@planner.timetable, @now) }

  claim every passenger in @passengers { passenger.has_no_repeats() }

  // Only musicians who've been met follow, and they're with the fiddler for as long as they do.
  claim every passenger in @passengers {
    if passenger.is_following {
      passenger.instrument is not none and passenger.is_met and passenger.is_at(@fiddler)
    }
  }

  // At every minute of a tune, all its parts are in the carriage where it began.
  claim if @performance is some(tune) {
    tune.is_cast(@passengers)
      and tune.is_together(@passengers, @fiddler)
      and tune.started <= @now < tune.ends()
  }

  // So is its audience, so a tune never draws anyone in from elsewhere.
  claim if @performance is some(tune) {
    every id in tune.audience { id < @passengers.size and @passengers[id].is_at(@fiddler) }
  }

  claim if @booking is some(booked) { booked.holds(@passengers, @planner, @now) }

  // Unless the fiddler drops it, a booking lasts until its minute, when all who promised are there.
  claim every method except [book, call_off] {
    if old @booking is some(booked) and @now == booked.offer.gig.at {
      @booking is none and every id in booked.offer.musicians {
        id < @passengers.size and @passengers[id].is_at(:carriage(booked.offer.gig.carriage))
      }
    } else {
      @booking == old @booking
    }
  }

  // The set list only changes at the last minute of a tune.
  claim every method {
    @set_list == old @set_list
      or (old @performance is some(tune)
        and @now == tune.ends()
        and tune.is_together(@passengers, @fiddler))
  }

  // The timetable never changes, and nobody moves or learns anything unless the clock moves too.
  claim every method { @planner.timetable == old @planner.timetable }
  claim every method {
    @now == old @now + 1 or (@now == old @now and @is_still(old @fiddler, old @passengers))
  }

  // Nobody changes instrument, or goes back to being a stranger.
  claim every method {
    @passengers.size == old @passengers.size and every id, before in old @passengers {
      @passengers[id].instrument == before.instrument
        and if before.is_met { @passengers[id].is_met }
    }
  }

  // Only one method moves the clock, so its claims cover every minute of the day.
  claim every method except [pass_minute] { @now == old @now }

  // The fiddler needs a gangway or an open door, like anyone else.
  claim every method {
    can_step(@planner.timetable, old @now, old @fiddler, @fiddler)
  }

  // Nobody starts or stops following, except as these three methods claim.
  claim every method except [invite, dismiss, pass_minute] {
    @has_same_followers(old @passengers, apart_from: none)
  }

  // Whatever the fiddler does, those in town come back exactly when `back_at` said, or not at all.
  claim every method {
    @passengers.size == old @passengers.size and every id, before in old @passengers {
      keeps_word(before.travel, old @now, @passengers[id].travel, @now, @planner)
    }
  }

  // Within a minute, a tune can begin, but it can't be backdated, recast or dropped.
  claim every method {
    @now != old @now
      or @performance == old @performance
      or (old @performance is none and @performance?.started == @now)
  }

spec fn Game.is_still(self, fiddler: Spot, earlier: [Passenger]) -> Bool {
  @fiddler == fiddler and @passengers.size == earlier.size and every id, before in earlier {
    @passengers[id].travel == before.travel and @passengers[id].tunes == before.tunes
  }
}

spec fn Game.has_same_followers(self, earlier: [Passenger], apart_from: Size?) -> Bool {
  @passengers.size == earlier.size and every id, before in earlier {
    apart_from == id or @passengers[id].is_following == before.is_following
  }
}

// Why `invite` fails.
pub type InviteRefusal = not_a_musician | no_time

// Why `strike_up` fails.
pub type TuneRefusal = on_platform | already_playing | missing_part

// Why `book` or `call_off` fails.
pub type GigRefusal = mid_tune | out_of_reach | nobody | no_gig

// What a tune would do to the booked gig: make the fiddler miss it, or still be playing in its
// carriage at its minute. That brings a warning, and not a refusal.
pub type GigClash = miss | overrun

pub fn Game.new(day: u32) -> Game {
  var rng = random.new(day)
  planner = Planner.new(Timetable.new(edit rng))
  passengers = cast.passengers(planner, edit rng)
  Game { planner: Frozen.of(planner), passengers, fiddler: :platform(cast.first_station) }
}

pub fn Game.timetable(self) -> read Timetable { @planner.timetable }

pub fn Game.is_over(self) -> Bool { @now == closing }

// Returns the positions in `passengers` of those who are at the spot.
pub fn Game.people_at(self, spot: Spot) -> List<Size> {
  claim every id: Size {
    result.has(id) == (id < @passengers.size and @passengers[id].is_at(spot))
  }

  var found = List<Size>()
  for id, passenger in @passengers {
    if passenger.is_at(spot) { found.push(id) }
  }

  found
}

pub fn Game.followers(self) -> List<Size> {
  @people_at(@fiddler).filter(id => @passengers[id].is_following)
}

pub fn Game.can_go_to(self, spot: Spot) -> Bool {
  not @is_over() and can_step(@timetable(), @now, @fiddler, spot)
}

pub fn Game.is_here(self, id: Size) -> Bool {
  id < @passengers.size and @passengers[id].is_at(@fiddler)
}

// The fiddler learns a passenger's name, tunes and destination.
pub fn Game.meet(edit self, id: Size) {
  require @is_here(id)

  @passengers[id].is_met = true
}

// Asks a passenger to come along. They refuse if they can't spare even a minute.
pub fn Game.invite(edit self, id: Size) {
  require @is_here(id) and @passengers[id].is_met
  claim @has_same_followers(old @passengers, apart_from: id)
  claim @passengers[id].is_following == (succeeds or (old @passengers)[id].is_following)
  claim succeeds
    == ((old @passengers)[id].instrument is not none and (old self).can_come(id, @fiddler))

  if @passengers[id].instrument is none { fail InviteRefusal.not_a_musician }
  if not @can_come(id, @fiddler) { fail InviteRefusal.no_time }
  @passengers[id].is_following = true
}

pub fn Game.dismiss(edit self, id: Size) {
  require @is_here(id)
  claim @has_same_followers(old @passengers, apart_from: id) and not @passengers[id].is_following

  @passengers[id].is_following = false
}

pub fn Game.promise_of(self, id: Size) -> Promise? {
  claim result
    == if @booking is some(booked) and booked.offer.musicians.has(id) {
      some(booked.directions)
    } else {
      none
    }

  booked = try @booking
  if booked.offer.musicians.has(id) { booked.directions } else { none }
}

pub fn Game.can_come(self, id: Size, to: Spot) -> Bool {
  @passengers[id].travel.can_afford(@planner, @now, to, @promise_of(id))
}

// Returns the followers who can't come.
pub fn Game.left_behind(self, to: Spot) -> List<Size> {
  claim every id: Size {
    result.has(id)
      == (id < @passengers.size and @passengers[id].is_following and not @can_come(id, to))
  }

  @followers().filter(id => not @can_come(id, to))
}

// Says whether it's only their promise that stops a passenger from coming.
pub fn Game.is_stopped_by_promise(self, id: Size, to: Spot) -> Bool {
  not @can_come(id, to) and @passengers[id].travel.can_afford(@planner, @now, to)
}

fn Game.can_play(self, id: Size, tune: Tune, part: Instrument) -> Bool {
  @is_here(id)
    and @passengers[id].is_met
    and @passengers[id].instrument == part
    and @passengers[id].knows(tune)
}

// Returns who here would take a part. That's whoever can stay longest.
pub fn Game.player_for(self, tune: Tune, part: Instrument) -> Size? {
  claim if result is some(id) { @can_play(id, tune, part) }
  claim every other in 0..@passengers.size {
    if @can_play(other, tune, part) { result is some(id) and @spare(other) <= @spare(id) }
  }

  @people_at(@fiddler).filter(id => @can_play(id, tune, part)).max_by(id => @spare(id))
}

pub fn Game.missing_parts(self, tune: Tune) -> List<Instrument> {
  tune.parts().filter(part => @player_for(tune, part) is none)
}

// Returns a player who would have to go before the tune's last note, if it began now.
pub fn Game.early_leaver(self, tune: Tune) -> Size? {
  claim if result is some(id) {
    tune.parts().any(part => @player_for(tune, part) == id) and @spare(id) < tune.minutes
  }

  claim if result is none {
    every part in tune.parts() {
      if @player_for(tune, part) is some(id) { @spare(id) >= tune.minutes }
    }
  }

  tune.parts()
    .filter_map(part => @player_for(tune, part))
    .first_where(id => @spare(id) < tune.minutes)
}

pub fn Game.spare(self, id: Size) -> Int {
  require id < @passengers.size
  claim never panics

  @passengers[id].travel.minutes_to_spare(@planner, @now, @promise_of(id))
}

// Says whether a passenger could stay longer if they hadn't promised.
pub fn Game.is_hurried_by_promise(self, id: Size) -> Bool {
  require id < @passengers.size
  claim never panics

  @spare(id) < @passengers[id].travel.minutes_to_spare(@planner, @now)
}

pub spec fn Game.can_strike_up(self, tune: Tune) -> Bool {
  @fiddler is :carriage(_) and @performance is none and every part in tune.parts() {
    any id in 0..@passengers.size { @can_play(id, tune, part) }
  }
}

// Says whether the fiddler is aboard, and has met someone there for each of the tune's parts.
fn Game.has_band_here(self, tune: Tune) -> Bool {
  @fiddler is :carriage(_) and @missing_parts(tune).is_empty()
}

// Says whether `strike_up` would begin the tune.
pub fn Game.can_begin(self, tune: Tune) -> Bool {
  claim result == @can_strike_up(tune)

  @performance is none and @has_band_here(tune)
}

// Says whether a band is here that could play the tune with no warning. That can be so while a tune
// is playing, which keeps the numbers above the list lit through it.
pub fn Game.is_ready(self, tune: Tune) -> Bool { @has_band_here(tune) and not @is_risky(tune) }

pub fn Game.strike_up(edit self, tune: Tune) {
  claim succeeds == (old self).can_strike_up(tune)
  claim if fails { @performance == old @performance }
  claim if succeeds {
    @performance is some(begun)
      and begun.tune == tune
      and begun.started == @now
      and every id: Size { begun.audience.has(id) == @is_here(id) }
  }

  // The players are the ones that `early_leaver` looked at, so its answer holds for this tune.
  claim if succeeds {
    @performance is some(begun)
      and every part, id in begun.players { (old self).player_for(tune, tune.parts()[part]) == id }
  }

  claim if succeeds {
    @can_finish_tune() == ((old self).early_leaver(tune) is none)
  }

  :carriage(carriage) = @fiddler else fail TuneRefusal.on_platform
  if @performance is not none { fail TuneRefusal.already_playing }

  var players = List<Size>()
  for part in tune.parts() {
    players.push(@player_for(tune, part) else fail TuneRefusal.missing_part)
  }

  audience = @people_at(@fiddler)
  @performance = Performance { tune, carriage, started: @now, players, audience }
}

// Returns what booking the gig would give, or none if it's not ahead and within the fiddler's
// reach. Everyone is asked afresh, so it doesn't matter what they've promised.
pub fn Game.offer(self, gig: Gig) -> Offer? {
  claim (result is not none)
    == (@now < gig.at and can_reach(@planner.timetable, @fiddler, @now, gig))
  claim if result is some(offer) {
    offer.gig == gig and offer.is_exact(@passengers, @planner, @now)
  }

  directions = Directions.new(@planner.timetable, gig, @now)
  if gig.at <= @now or not directions.lead_from(@fiddler, @now) { return none }
  Offer.new(@passengers, @planner, @now, directions)
}

// Drops any earlier promises, and takes one from everyone who can come.
pub fn Game.book(edit self, gig: Gig) {
  claim succeeds
    == (old @performance is none
      and (old self).offer(gig) is some(offer)
      and offer.musicians.size > 0)
  claim if succeeds {
    @booking is some(booked) and booked.offer == (old self).offer(gig)
  }

  claim if fails { @booking == old @booking }
  claim identical(self, Game { ..old self, booking: @booking })

  if @performance is not none { fail GigRefusal.mid_tune }
  offer = @offer(gig) else fail GigRefusal.out_of_reach
  if offer.musicians.is_empty() { fail GigRefusal.nobody }
  @booking = Booking { offer, directions: Frozen.of(Directions.new(@planner.timetable, gig, @now)) }
}

pub fn Game.call_off(edit self) {
  claim succeeds == (old @performance is none and old @booking is not none)
  claim if succeeds { @booking is none } else { @booking == old @booking }
  claim identical(self, Game { ..old self, booking: @booking })

  if @performance is not none { fail GigRefusal.mid_tune }
  if @booking is none { fail GigRefusal.no_gig }
  @booking = none
}

// Returns what the fiddler has to do next to be at the gig, if one is booked.
pub fn Game.advice(self) -> Advice? { @booking?.directions.advice(@fiddler, @now) }

// A gig is booked, and someone who is at this spot at that minute has a way to be there in time.
pub spec fn Game.can_make_gig(self, spot: Spot, at: Int) -> Bool {
  @booking is some(booked)
    and 0 <= at <= closing
    and can_reach(@planner.timetable, spot, at, booked.offer.gig)
}

// Returns what the fiddler would lose by stepping to another spot now.
pub fn Game.cost_of(self, to: Spot) -> Cost {
  claim result.ends_tune == (@performance is not none) and result.left_behind == @left_behind(to)
  claim result.loses_gig == (@can_make_gig(@fiddler, @now) and not @can_make_gig(to, @now + 1))

  loses_gig = @booking?.directions is some(directions)
    and directions.lead_from(@fiddler, @now)
    and not directions.lead_from(to, @now + 1)
  Cost { ends_tune: @performance is not none, left_behind: @left_behind(to), loses_gig }
}

// Returns what a tune would do to a gig that's within reach, if it began now and ran its length.
pub fn Game.gig_clash(self, tune: Tune) -> GigClash? {
  claim (result is not none)
    == (@can_make_gig(@fiddler, @now) and not @can_make_gig(@fiddler, @now + tune.minutes))
  claim (result == GigClash.overrun)
    == (@booking?.offer.gig is some(gig)
      and @fiddler == gig.spot()
      and @now + tune.minutes > gig.at)

  directions = try @booking?.directions
  (gig, last_note) = (directions.gig, @now + tune.minutes)
  proof can_wait_for_gig(directions.timetable, gig.spot(), @now, gig.at, gig)
  proof can_wait_for_gig(directions.timetable, gig.spot(), min(last_note, gig.at), gig.at, gig)
  if not directions.lead_from(@fiddler, @now) { return none }
  if last_note <= gig.at and directions.lead_from(@fiddler, last_note) { return none }
  if @fiddler == gig.spot() { :overrun } else { :miss }
}

// Says whether a tune that began now would lose a player, or clash with the gig.
pub fn Game.is_risky(self, tune: Tune) -> Bool {
  @early_leaver(tune) is not none or @gig_clash(tune) is not none
}

pub spec fn Game.can_finish_tune(self) -> Bool {
  @performance is some(tune)
    and tune.can_finish(@passengers, @planner.timetable)
    and every id in tune.players { allows(@promise_of(id), @fiddler, tune.ends()) }
}

// The same players are playing the same tune, to those of its audience who haven't left.
spec fn Game.is_going_on(self, tune: Performance) -> Bool {
  @performance is some(going_on)
    and going_on == Performance { ..tune, audience: going_on.audience }
    and every id: Size {
      going_on.audience.has(id) == (tune.audience.has(id) and @is_here(id))
    }
}

spec fn Game.has_counted(self, tune: Performance, earlier: [Played]) -> Bool {
  @performance is none
    and @set_list.last() is some(played)
    and played.tune == tune.tune
    and played.players == tune.players
    and @set_list == earlier + [played]
}

// A follower is asked to keep with the fiddler. If the fiddler stays with a tune, so are its
// players, and those who've heard it from the first note and don't know it.
spec fn Game.is_asked(self, id: Size, to: Spot) -> Bool {
  id < @passengers.size
    and (@passengers[id].is_following
      or (to == @fiddler
        and @performance is some(tune)
        and (tune.players.has(id)
          or (tune.audience.has(id) and not @passengers[id].knows(tune.tune)))))
}

// Lets a minute pass, in which the fiddler walks to `to`, or stays there. Nothing else moves the
// clock or a person.
pub fn Game.pass_minute(edit self, to: Spot) {
  require @can_go_to(to)
  proved require @can_go_to(to)
  claim @now == old @now + 1 and @fiddler == to
  claim @passengers.size == old @passengers.size
  claim every id, before in old @passengers {
    is_fair_minute(before.travel, @passengers[id].travel, old @planner.timetable, old @now)
  }

  // A follower comes along, and a player or a listener stays for the tune, if the timetable still
  // offers a way from there that keeps both their deadline and any promise, and only then.
  claim every id, before in old @passengers {
    if (old self).is_asked(id, to) and before.travel.whereabouts is :traveling(_, journey) {
      @passengers[id].is_at(to)
        == (has_way(old @planner.timetable, to, @now, journey.to, journey.due)
          and if old @booking is some(booked) and booked.offer.musicians.has(id) {
            can_reach(old @planner.timetable, to, @now, booked.offer.gig)
          })
    }
  }

  // Nobody starts to follow, except those who meet the fiddler at the gig and can stay a minute.
  claim every id, before in old @passengers {
    is_joining = (old self).promise_of(id)?.gig.at == @now and @can_come(id, to)
    @passengers[id].is_following
      == ((before.is_following or is_joining) and @passengers[id].is_at(to))
  }

  // At the gig, each tune that was offered still has its band. See `offered_tune_is_ready`.
  claim if old @booking is some(booked) {
    every tune in booked.offer.tunes {
      booked.offer.has_band_for(tune, @passengers, @planner, @now)
    }
  }

  // Anyone else who hasn't promised takes a quickest way, so nobody is led off or held up without
  // being asked.
  claim every id, before in old @passengers {
    is_led = (old self).is_asked(id, to) and @passengers[id].is_at(to)
    if not is_led and (old self).promise_of(id) is none {
      loses_no_time(before.travel, @passengers[id].travel, old @planner.timetable, old @now)
    }
  }

  // Even with a promise to keep, whoever isn't asked does just what they'd do with no tune playing.
  claim every id, before in old @passengers {
    if not (old self).is_asked(id, to) {
      @passengers[id].travel
        == before.travel.after_minute(old @planner, old @now, none, (old self).promise_of(id))
    }
  }

  // A tune goes on, or counts at its last note, exactly if all its parts are still together.
  claim if old @performance is some(tune) and tune.is_together(@passengers, to) {
    if @now < tune.ends() { @is_going_on(tune) } else { @has_counted(tune, old @set_list) }
  } else {
    @performance is none and @set_list == old @set_list
  }

  // If the fiddler stays, a tune that could be finished counts or can still be. No other ever does.
  claim if to == old @fiddler {
    (old self).can_finish_tune() == (@can_finish_tune() or @set_list.size > old @set_list.size)
  }

  // A tune that counts is learned by those who heard all of it. No other tune is learned or lost.
  claim every id, before in old @passengers {
    every tune: Tune {
      @passengers[id].tunes.has(tune)
        == (before.tunes.has(tune)
          or (@set_list.size > old @set_list.size
            and old @performance is some(heard)
            and heard.tune == tune
            and heard.audience.has(id)
            and @is_here(id)))
    }
  }

  // The set list, which the coins are counted from, has just those of them who hadn't known it.
  claim if @set_list.size > old @set_list.size and old @performance is some(heard) {
    @set_list.last() is some(played)
      and played.ended == @now
      and every id, before in old @passengers {
        played.learners.has(id)
          == (heard.audience.has(id) and @is_here(id) and not before.knows(heard.tune))
      }
  }

  // Walking out ends a tune at once, so its players and listeners don't come along for it.
  var playing = if to == @fiddler { @performance } else { none }
  var passengers = List.filled_by(@passengers.size, id => {
    is_held_by_tune = playing is some(tune) and tune.holds(@passengers, id)
    @passengers[id].after_minute(@planner, @now, to, is_held_by_tune, @promise_of(id))
  })

  prove if playing is some(tune) and @can_finish_tune() {
    every id in tune.players { passengers[id].is_at(to) }
  } by {
    if playing is some(tune) {
      prove every id in tune.players { passengers[id].is_at(to) } by {
        if @passengers[id].travel.whereabouts is :traveling(spot, journey) {
          can_wait_for_way(@planner.timetable, spot, @now + 1, tune.ends(), journey.to, journey.due)
          allows_sooner(@promise_of(id), spot, @now + 1, tune.ends())
        }
      }
    }
  }

  playing = playing?.carried_on(passengers, to)
  if playing is some(tune) and @now + 1 == tune.ends() {
    learners = tune.audience.filter(id => not passengers[id].knows(tune.tune))
    @set_list.push(Played { tune: tune.tune, ended: @now + 1, players: tune.players, learners })
    passengers = tune.taught_to(passengers)
    playing = none
  }

  @passengers = passengers
  @performance = playing
  @fiddler = to
  @now += 1
  if @booking?.offer.gig.at == @now { @booking = none }
}
