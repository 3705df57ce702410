// Booking a gig, and what its promises ask of the musicians and the fiddler.
part of game

// Why `book` or `call_off` fails.
pub type GigRefusal = mid_tune | out_of_reach | nobody | no_gig

// Returns what booking the gig would give, or none if it's not ahead and within the fiddler's
// reach. Everyone is asked afresh, so it doesn't matter what they've promised.
pub fn Game.offer(self, gig: Gig) -> Offer? {
  claim (result is not none)
    == (@now < gig.at and can_reach(@planner.timetable, @fiddler, @now, gig))
  claim if result is some(offer) {
    offer.gig == gig and offer.is_exact(@passengers, @planner, @now)
  }

  directions = Directions.new(@planner.timetable, gig, @now)
  if gig.at <= @now or not directions.lead_from(@fiddler, @now) { return none }
  Offer.new(@passengers, @planner, @now, directions)
}

// Drops any earlier promises, and takes one from everyone who can come.
pub fn Game.book(edit self, gig: Gig) {
  claim succeeds
    == (old @performance is none
      and (old self).offer(gig) is some(offer)
      and offer.musicians.size > 0)
  claim if succeeds {
    @booking is some(booked) and booked.offer == (old self).offer(gig)
  }

  claim if fails { @booking == old @booking }
  claim identical(self, Game { ..old self, booking: @booking })

  if @performance is not none { fail GigRefusal.mid_tune }
  offer = @offer(gig) else fail GigRefusal.out_of_reach
  if offer.musicians.is_empty() { fail GigRefusal.nobody }
  @booking = Booking { offer, directions: Frozen.of(Directions.new(@planner.timetable, gig, @now)) }
}

pub fn Game.call_off(edit self) {
  claim succeeds == (old @performance is none and old @booking is not none)
  claim if succeeds { @booking is none } else { @booking == old @booking }
  claim identical(self, Game { ..old self, booking: @booking })

  if @performance is not none { fail GigRefusal.mid_tune }
  if @booking is none { fail GigRefusal.no_gig }
  @booking = none
}

pub fn Game.promise_of(self, id: Size) -> Promise? {
  claim result
    == if @booking is some(booked) and booked.offer.musicians.has(id) {
      some(booked.directions)
    } else {
      none
    }

  booked = try @booking
  if booked.offer.musicians.has(id) { booked.directions } else { none }
}

// Says whether it's only their promise that stops a passenger from coming.
pub fn Game.is_stopped_by_promise(self, id: Size, to: Spot) -> Bool {
  not @can_come(id, to) and @passengers[id].travel.can_afford(@planner, @now, to)
}

// Says whether a passenger could stay longer if they hadn't promised.
pub fn Game.is_hurried_by_promise(self, id: Size) -> Bool {
  require id < @passengers.size
  claim never panics

  @spare(id) < @passengers[id].travel.minutes_to_spare(@planner, @now)
}

// Returns what the fiddler has to do next to be at the gig, if one is booked.
pub fn Game.advice(self) -> Advice? { @booking?.directions.advice(@fiddler, @now) }

// A gig is booked, and someone who is at this spot at that minute has a way to be there in time.
pub spec fn Game.can_make_gig(self, spot: Spot, at: Int) -> Bool {
  @booking is some(booked)
    and 0 <= at <= closing
    and can_reach(@planner.timetable, spot, at, booked.offer.gig)
}

// What a tune would do to the booked gig: make the fiddler miss it, or still be playing in its
// carriage at its minute. That brings a warning, and not a refusal.
pub type GigClash = miss | overrun

// Returns what a tune would do to a gig that's within reach, if it began now and ran its length.
pub fn Game.gig_clash(self, tune: Tune) -> GigClash? {
  claim (result is not none)
    == (@can_make_gig(@fiddler, @now) and not @can_make_gig(@fiddler, @now + tune.minutes))
  claim (result == GigClash.overrun)
    == (@booking?.offer.gig is some(gig)
      and @fiddler == gig.spot()
      and @now + tune.minutes > gig.at)

  directions = try @booking?.directions
  (gig, last_note) = (directions.gig, @now + tune.minutes)
  proof can_wait_for_gig(directions.timetable, gig.spot(), @now, gig.at, gig)
  proof can_wait_for_gig(directions.timetable, gig.spot(), min(last_note, gig.at), gig.at, gig)
  if not directions.lead_from(@fiddler, @now) { return none }
  if last_note <= gig.at and directions.lead_from(@fiddler, last_note) { return none }
  if @fiddler == gig.spot() { :overrun } else { :miss }
}
