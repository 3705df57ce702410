// One passenger's journeys, and the rule that keeps them on time.
import ./gig { Directions, Gig, can_reach, can_wait_for_gig }
import ./routes { Planner, can_wait_for_way, has_way }
import ./timetable { Minute, Slot, Station, Timetable, closing }
import ./walking { Spot, all_spots, can_step }

pub data Journey { to: Station, due: Minute, favorite_slot: Slot = 0 }

// A journey that hasn't begun. It will be due `slack` minutes after the soonest possible arrival,
// and the passenger will then spend `visit` minutes in town.
pub data Errand { to: Station, slack: Minute, visit: Minute, favorite_slot: Slot = 0 }

pub type Whereabouts = traveling(Spot, Journey) | in_town(Station)

pub data Travel {
  whereabouts: Whereabouts,
  // The errands that are left, with the next one last.
  errands: List<Errand> = [],
  // How much longer the current visit lasts, or how long the one after this journey will.
  visit: Minute = 0,
}

pub fn Travel.spot(self) -> Spot? {
  if @whereabouts is :traveling(spot, _) { spot } else { none }
}

pub spec fn Travel.is_on_course(self, timetable: Timetable, now: Minute) -> Bool {
  if @whereabouts is :traveling(spot, journey) {
    has_way(timetable, spot, now, journey.to, journey.due)
  }
}

// A promise to be at a gig, with the way there. Everyone who has made it shares one copy.
pub type Promise = Frozen<Directions>

// Someone who is at this spot until that minute can still keep their promise, if they've made one.
pub spec fn allows(promise: Promise?, spot: Spot, until: Int) -> Bool {
  if promise is some(made) and until >= 0 {
    can_reach(made.timetable, spot, min(until, made.gig.at), made.gig)
  }
}

pub proof fn allows_sooner(promise: Promise?, spot: Spot, sooner: Minute, later: Minute) {
  require sooner <= later and allows(promise, spot, later)
  claim allows(promise, spot, sooner)

  if promise is some(made) {
    at = made.gig.at
    can_wait_for_gig(made.timetable, spot, min(sooner, at), min(later, at), made.gig)
  }
}

// Says whether the passenger could be at `next` in a minute, and still keep their promise and
// arrive on time.
pub fn Travel.can_afford(
  self,
  planner: Planner,
  now: Minute,
  next: Spot,
  promise: Promise? = none,
) -> Bool {
  claim result
    == (@whereabouts is :traveling(spot, journey)
      and now < closing
      and can_step(planner.timetable, now, spot, next)
      and has_way(planner.timetable, next, now + 1, journey.to, journey.due)
      and allows(promise, next, now + 1))

  :traveling(spot, journey) = @whereabouts else return false
  now < closing
    and can_step(planner.timetable, now, spot, next)
    and planner.soonest(next, now + 1, journey.to) <= journey.due
    and (promise is not some(made) or made.lead_from(next, min(now + 1, made.gig.at)))
}

// Returns how many minutes the passenger could stay where they are.
pub fn Travel.minutes_to_spare(
  self,
  planner: Planner,
  now: Minute,
  promise: Promise? = none,
) -> Int {
  claim 0 <= result <= closing - now

  // They could set off from here at any minute up to then and be on time, and at none after it.
  claim if @whereabouts is :traveling(spot, journey) {
    every later: Minute {
      if later > now {
        (later <= now + result)
          == (has_way(planner.timetable, spot, later, journey.to, journey.due)
            and allows(promise, spot, later))
      }
    }
  }

  spot = @spot() else return 0
  for minute in now..closing {
    invariant every later: Minute {
      if now < later <= minute {
        @is_on_course(planner.timetable, later) and allows(promise, spot, later)
      }
    }

    if not @can_afford(planner, minute, spot, promise) {
      prove every later: Minute {
        if later > minute
            and @is_on_course(planner.timetable, later)
            and allows(promise, spot, later) {
          @is_on_course(planner.timetable, minute + 1) and allows(promise, spot, minute + 1)
        }
      } by {
        if @whereabouts is :traveling(_, journey) {
          can_wait_for_way(planner.timetable, spot, minute + 1, later, journey.to, journey.due)
        }

        allows_sooner(promise, spot, minute + 1, later)
      }

      return minute - now
    }
  }

  closing - now
}

// Returns when a passenger who is in town will be back on its platform, or none if not today.
pub fn Travel.back_at(self, planner: Planner, now: Minute) -> Minute? {
  claim if result is some(back) { now < back }

  :in_town(town) = @whereabouts else return none
  back = try Minute.of(now + @visit + 1)

  // Having an errand isn't enough, since it may be too late to make the journey.
  if set_out(town, @errands, planner, back).spot() is none { none } else { back }
}

// Where and when a passenger could set off for a gig, and the journey that they have to finish.
data Outset { spot: Spot, at: Minute, journey: Journey }

// Someone in town counts from their return. This is none if they're there for the day.
fn Travel.outset(self, planner: Planner, now: Minute) -> Outset? {
  claim match @whereabouts {
    :traveling(spot, journey) => result == Outset { spot, at: now, journey }
    :in_town(town) => result?.at == @back_at(planner, now)
      and if result is some(outset) { outset.spot == :platform(town) }
  }

  match @whereabouts {
    :traveling(spot, journey) => Outset { spot, at: now, journey }
    :in_town(town) => {
      back = try @back_at(planner, now)
      :traveling(spot, journey) = set_out(town, @errands, planner, back).whereabouts
        else panic("they come back with a journey")
      Outset { spot, at: back, journey }
    }
  }
}

// The timetable offers a way to be at the gig, and then to stay there for this many minutes and
// still arrive on time.
pub spec fn Travel.has_way_through(
  self,
  planner: Planner,
  now: Minute,
  gig: Gig,
  minutes: Size,
) -> Bool {
  @outset(planner, now) is some(Outset { spot, at, journey })
    and can_reach(planner.timetable, spot, at, gig)
    and gig.at + minutes <= closing
    and has_way(
      planner.timetable,
      :carriage(gig.carriage),
      gig.at + minutes,
      journey.to,
      journey.due,
    )
}

pub spec fn Travel.can_keep(self, promise: Promise?, planner: Planner, now: Minute) -> Bool {
  if promise is some(made) {
    made.timetable == planner.timetable
      and now < made.gig.at
      and @has_way_through(planner, now, made.gig, 0)
  }
}

// A way to the gig and a way on from there make a way to the destination.
proof fn has_way_by_gig(timetable: Timetable, from: Spot, now: Minute, gig: Gig, journey: Journey) {
  require can_reach(timetable, from, now, gig)
  require has_way(timetable, :carriage(gig.carriage), gig.at, journey.to, journey.due)
  decreases closing - now
  claim has_way(timetable, from, now, journey.to, journey.due)

  if now < gig.at {
    prove every next in all_spots {
      if can_reach(timetable, next, now + 1, gig) {
        has_way(timetable, next, now + 1, journey.to, journey.due)
      }
    } by {
      has_way_by_gig(timetable, next, now + 1, gig, journey)
    }
  }
}

pub fn Travel.can_attend(
  self,
  planner: Planner,
  now: Minute,
  directions: Directions,
  minutes: Size,
) -> Bool {
  proved require directions.timetable == planner.timetable
  claim result == @has_way_through(planner, now, directions.gig, minutes)

  Outset { spot, at, journey } = @outset(planner, now) else return false
  free_at = Minute.of(directions.gig.at + minutes) else return false
  directions.lead_from(spot, at)
    and planner.soonest(directions.gig.spot(), free_at, journey.to) <= journey.due
}

// Someone in town comes to the platform at the minute that was given for them. Until then, or all
// day if none was given, they stay where they are and the answer stays the same.
pub spec fn keeps_word(
  before: Travel,
  then: Minute,
  after: Travel,
  now: Minute,
  planner: Planner,
) -> Bool {
  if before.whereabouts is :in_town(town) {
    if before.back_at(planner, then) == now {
      after.spot() == Spot.platform(town)
    } else {
      after.whereabouts == :in_town(town)
        and after.back_at(planner, now) == before.back_at(planner, then)
    }
  }
}

// What may happen to a passenger in one minute, whatever they're asked to do.
pub spec fn is_fair_minute(
  before: Travel,
  after: Travel,
  timetable: Timetable,
  now: Minute,
) -> Bool {
  match (before.whereabouts, after.whereabouts) {
    // They keep their destination and their deadline, and only walk where there's a way through.
    (:traveling(from, journey), :traveling(to, same)) =>
      same == journey and can_step(timetable, now, from, to)

    // A journey only ends at its destination, on time.
    (:traveling(from, journey), :in_town(town)) =>
      town == journey.to and from == :platform(town) and now <= journey.due

    (:in_town(town), :traveling(spot, _)) => spot == :platform(town)
    (:in_town(town), :in_town(same)) => same == town
  }
}

// A traveler who has arrived goes into town, and any other can still arrive as soon as they could.
pub spec fn loses_no_time(
  before: Travel,
  after: Travel,
  timetable: Timetable,
  now: Minute,
) -> Bool {
  :traveling(from, journey) = before.whereabouts else return true
  if from == :platform(journey.to) { return after.whereabouts is :in_town(_) }
  now < closing and after.whereabouts is :traveling(to, _) and every time: Minute {
    if has_way(timetable, from, now, journey.to, time) {
      has_way(timetable, to, now + 1, journey.to, time)
    }
  }
}

// Returns the state a minute later. The passenger goes to `asked` if they can afford to, and
// otherwise goes their own way.
pub fn Travel.after_minute(
  self,
  planner: Planner,
  now: Minute,
  asked: Spot?,
  promise: Promise? = none,
) -> Travel {
  proved require now < closing and @is_on_course(planner.timetable, now)
  proved require @can_keep(promise, planner, now)
  claim result.is_on_course(planner.timetable, now + 1)
  claim is_fair_minute(self, result, planner.timetable, now)
  claim keeps_word(self, now, result, now + 1, planner)
  claim if asked is some(next) and @spot() is not none {
    (result.spot() == next) == @can_afford(planner, now, next, promise)
  }

  claim if promise is none and (asked is none or result.spot() != asked) {
    loses_no_time(self, result, planner.timetable, now)
  }

  // They stay on their way to the gig, and lose none of the time that they'll have there.
  claim if promise is some(made) {
    every minutes: Size {
      result.has_way_through(planner, now + 1, made.gig, minutes)
        == @has_way_through(planner, now, made.gig, minutes)
    }
  }

  match @whereabouts {
    :in_town(town) => @after_minute_in(town, planner, now)
    :traveling(spot, journey) => {
      whereabouts: Whereabouts = if asked is some(next)
          and @can_afford(planner, now, next, promise) {
        :traveling(next, journey)
      } else if promise is some(made) {
        onward = made.step(spot, now)
        proof has_way_by_gig(planner.timetable, onward, now + 1, made.gig, journey)
        :traveling(onward, journey)
      } else if spot == :platform(journey.to) {
        :in_town(journey.to)
      } else {
        :traveling(journey.own_step(planner, now, spot), journey)
      }

      Travel { ..self, whereabouts }
    }
  }
}

fn Journey.own_step(self, planner: Planner, now: Minute, from: Spot) -> Spot {
  require now < closing

  planner.best_step(from, now, @to, next => @dislike(planner.timetable, now, from, next))
}

// Ranks spots that are equally quick, so that people board early, settle in a carriage that's going
// their way, and spread out along the train.
fn Journey.dislike(self, timetable: Timetable, now: Minute, from: Spot, next: Spot) -> Int {
  :carriage(carriage) = next else return 20
  working = timetable.working(carriage, now)

  // Unlike a distance, this shares people evenly between the carriages of a short train.
  bother = if next == from { 0 } else { 1 + (working.slot ^ @favorite_slot) }
  is_nearing = (working.to.column - @to.column).abs() < (working.from.column - @to.column).abs()
  if not is_nearing {
    return if next == from { 10 } else { 30 }
  }

  if @to.is_terminus and timetable.bound_for(carriage, now) != @to { 10 + bother } else { bother }
}

fn Travel.after_minute_in(self, town: Station, planner: Planner, now: Minute) -> Travel {
  require now < closing

  if @visit > 0 { return Travel { ..self, visit: @visit - 1 } }
  set_out(town, @errands, planner, now + 1)
}

// Begins the next errand. If that can't be done today, the passenger stays in town for good.
pub fn set_out(town: Station, take errands: List<Errand>, planner: Planner, now: Minute) -> Travel {
  claim result.is_on_course(planner.timetable, now)
  claim result.spot() == Spot.platform(town) or result.whereabouts == :in_town(town)

  // Nobody stays in town who could still run their next errand today.
  claim (result.spot() is not none)
    == ((old errands).last() is some(next)
      and has_way(planner.timetable, :platform(town), now, next.to, closing))

  at_home = Travel { whereabouts: :in_town(town) }
  errand = errands.pop() else return at_home
  soonest = Minute.of(planner.soonest(:platform(town), now, errand.to)) else return at_home

  // Nothing runs after closing, so no slack is left by then.
  due = min(soonest + errand.slack, closing)
  journey = Journey { to: errand.to, due, favorite_slot: errand.favorite_slot }
  Travel { whereabouts: :traveling(:platform(town), journey), errands, visit: errand.visit }
}
