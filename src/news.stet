// Puts what happens into words.
import ./booking { Offer }
import ./cost { Cost }
import ./game { Game, TuneRefusal, InviteRefusal, GigRefusal }
import ./gig { Gig }
import ./music { Tune }
import ./passenger { Passenger }
import ./score
import ./timetable {
  Carriage, Station, clock, closing, is_standing, leg_minutes, leg_start, standing_minutes,
}
import ./walking { Spot }
import ./warnings { Warning }

// Joins the words as in "A, B and C".
pub fn listed(words: [Text]) -> Text {
  last = words.last() else return ""
  if words.size == 1 { last } else { "{words[..words.size - 1].join(", ")} and {last}" }
}

const purposes = [
  "a wedding", "the dentist", "a sheepdog trial", "my aunt's tea", "a job interview",
  "the cheese fair", "a swimming lesson", "an auction", "a christening", "the chess club",
  "a parcel", "a first date", "a hat fitting",
]

pub fn introduction(passenger: Passenger) -> Text {
  var words = "“I'm {passenger.name}."
  if passenger.instrument is some(instrument) {
    known = Tune.all.filter(tune => passenger.knows(tune))
    tunes = listed(known.map(tune => "the {tune.short_title}"))
    words.add(" I play {tunes} on the {instrument.name}.")
  }

  if passenger.travel.whereabouts is :traveling(_, journey) {
    purpose = purposes[(journey.due + passenger.name.bytes.sum(byte => Int(byte))) % purposes.size]
    words.add(" I have to be in {journey.to.title} by {clock(journey.due)}, for {purpose}.")
  }

  words + "”"
}

// Returns a traveling passenger's deadline, as in "Saltby by 10:15".
fn deadline(passenger: Passenger) -> Text {
  :traveling(_, journey) = passenger.travel.whereabouts else panic("only travelers are spoken to")
  "{journey.to.title} by {clock(journey.due)}"
}

pub fn gig_name(gig: Gig) -> Text { "{gig.carriage.letter()} at {clock(gig.at)}" }

pub fn promises(game: Game, offer: Offer) -> Text {
  verb = if offer.musicians.size == 1 { "promises" } else { "promise" }
  "{names(game, offer.musicians)} {verb} to be in {gig_name(offer.gig)}."
}

// Says which gig is booked, and what the fiddler has to do next to be there.
pub fn way_to_gig(game: Game) -> Text? {
  gig = try game.booking?.offer.gig
  next = match try game.advice() {
    :stay => "You need only stay here."
    :too_late => "You can no longer make it."
    :move(to, last) => {
      urgency = if last == game.now { ", which is now" } else { "" }
      "{move_name(game.fiddler, to)} by {clock(last)}{urgency}."
    }
  }

  "Gig: {gig_name(gig)}, {gig.station(game.timetable()).title}. {next}"
}

fn move_name(from: Spot, to: Spot) -> Text {
  match (from, to) {
    (_, :platform(station)) => "Get off at {station.title}"
    (:platform(_), :carriage(carriage)) => "Board {carriage.letter()}"
    (:carriage(_), :carriage(carriage)) => "Walk through to {carriage.letter()}"
  }
}

// Says how the gig turned out, if the last minute brought it.
pub fn gig_news(before: Game, after: Game) -> Text? {
  offer = try before.booking?.offer
  if after.booking is not none { return none }
  if after.fiddler != offer.gig.spot() { return "You missed the gig in {gig_name(offer.gig)}." }

  // In a crowd, the list may have no room to show that they're following.
  (has, are) = if offer.musicians.size == 1 { ("has", "is") } else { ("have", "are") }
  are_following = offer.musicians.all(id => after.passengers[id].is_following)
  ending = if are_following { ", and {are} following you" } else { "" }
  "{names(after, offer.musicians)} {has} come as promised{ending}."
}

pub table gig_refusal(reason: GigRefusal) -> Str {
  :mid_tune     => "Not in the middle of a tune."
  :out_of_reach => "There's no gig to book."
  :nobody       => "That gig can't be booked, since nobody can come."
  :no_gig       => "There's no gig to call off."
}

// Returns the booked gig, as in "the gig in F at 09:30".
fn the_gig(game: Game) -> Text {
  "the gig in {gig_name(game.booking?.offer.gig else panic("there's no promise without a gig"))}"
}

pub fn agreement(game: Game, id: Size) -> Text {
  passenger = game.passengers[id]
  gig = if game.promise_of(id) is none { "" } else { "the gig, and " }
  "{passenger.name}: “Lead on, as long as I can make {gig}{deadline(passenger)}.”"
}

pub fn invite_refusal(game: Game, id: Size, reason: InviteRefusal) -> Text {
  passenger = game.passengers[id]
  match reason {
    :not_a_musician => "{passenger.name}: “I can't play a note, but I'd love to listen.”"
    :no_time if game.is_stopped_by_promise(id, game.fiddler) =>
      "{passenger.name}: “Sorry, I can't stop. I'd miss {the_gig(game)}.”"
    :no_time => "{passenger.name}: “Sorry, I can't stop. I need {deadline(passenger)}.”"
  }
}

// Returns the goodbyes of those who stopped following in the last minute.
pub fn farewells(before: Game, after: Game) -> List<Text> {
  before.followers().filter(id => not after.passengers[id].is_following).map(id => {
    passenger = after.passengers[id]
    match passenger.travel.whereabouts {
      _ if before.is_stopped_by_promise(id, after.fiddler) =>
        "{passenger.name}: “I must go, to make {the_gig(before)}.”"
      :traveling(_, _) => "{passenger.name}: “I must go, to make {deadline(passenger)}.”"
      :in_town(_) => "{passenger.name}: “I must go. This is my stop.”"
    }
  })
}

// Splits those who can't come to a spot into those who'd be late, and those who'd only miss the
// gig.
fn by_cause(game: Game, ids: [Size], to: Spot) -> (List<Size>, List<Size>) {
  (
    ids.filter(id => not game.is_stopped_by_promise(id, to)),
    ids.filter(id => game.is_stopped_by_promise(id, to)),
  )
}

// Warns that these followers will leave in the next minute if the fiddler stays.
pub fn last_call(game: Game, restless: [Size]) -> List<Text> {
  (late, promised) = by_cause(game, restless, game.fiddler)
  var words = List<Text>()
  if not late.is_empty() {
    words.push("{names(game, late)} can't stay here any longer.")
  }

  if not promised.is_empty() {
    words.push("{names(game, promised)} can't stay here any longer without missing the gig.")
  }

  words
}

pub fn tune_refusal(game: Game, tune: Tune, reason: TuneRefusal) -> Text {
  match reason {
    :on_platform => "There's no busking on the platform. Find a carriage."
    :already_playing => "One tune at a time!"
    :missing_part => {
      parts = listed(game.missing_parts(tune).map(part => "the {part.name}"))
      "You haven't met anyone here who can play the {tune.short_title} on {parts}."
    }
  }
}

fn short_of_time(game: Game, tune: Tune, id: Size) -> Text {
  spare = game.spare(id).with_noun("minute", "minutes")
  cause = if game.is_hurried_by_promise(id) { " before leaving for the gig" } else { "" }
  "{game.passengers[id].name} can stay {spare}{cause}, and the {tune.short_title} takes {tune.minutes}."
}

pub const giving_up = "Press q again to give up the day."

// Gives a warning that still holds.
pub fn warning(game: Game, shown: Warning) -> Text {
  match shown {
    :step(to, told) => {
      costs = cost_of_step(game, to, game.cost_of(to).shared_with(told))

      // If the step has come to cost more than was told, the next press will only warn again.
      would_go = warnings.before_step(game, to, shown) is none
      if would_go { costs + "Press again to go anyway." } else { costs.trim_end() }
    }
    :play(tune) => cost_of_tune(game, tune) + "Press again to play anyway."
    :quit => giving_up
  }
}

// Says what a tune would cost if it began now.
fn cost_of_tune(game: Game, tune: Tune) -> Text {
  // No tune is held up without a reason being given.
  claim result.is_empty() == (game.early_leaver(tune) is none and game.gig_clash(tune) is none)

  var words = ""
  if game.early_leaver(tune) is some(id) { words.add("{short_of_time(game, tune, id)} ") }
  match game.gig_clash(tune) {
    some(:miss) => words.add("The {tune.short_title} would make you miss the gig. ")
    some(:overrun) => words.add("The {tune.short_title} would still be playing at the gig. ")
    none => {}
  }

  words
}

fn cost_of_step(game: Game, to: Spot, cost: Cost) -> Text {
  var words = ""
  if cost.ends_tune { words.add("Walking out would end the tune. ") }
  (late, promised) = by_cause(game, cost.left_behind, to)
  if not late.is_empty() { words.add("{names(game, late)} would be late from there. ") }

  var missing = promised.map(id => game.passengers[id].name)
  if cost.loses_gig { missing.insert(0, "You") }
  if not missing.is_empty() {
    words.add("{listed(missing)} would miss the gig from there. ")
  }

  words
}

// Says how a tune ended, if one did in the last minute.
pub fn review(before: Game, after: Game) -> Text? {
  performance = try before.performance
  if after.performance is not none { return none }
  if after.set_list.size == before.set_list.size {
    gone = performance.players.filter(id => not after.is_here(id))
    who = if after.fiddler != before.fiddler { "you" } else { names(after, gone) }
    return "{performance.tune.title} falls apart without {who}, and doesn't count."
  }

  played = after.set_list[before.set_list.size]
  coins = score.coins_for(played, before.set_list).with_noun("coin", "coins")
  learned = match played.learners.size {
    0 => "Nobody new was listening"
    1 => "One listener has learned it"
    count => "{count} listeners have learned it"
  }

  "Applause for the {played.tune.short_title}! {learned}, and the hat takes {coins}."
}

// Says who has just picked up the medley, of the musicians that the fiddler has met.
pub fn medley_news(before: Game, after: Game) -> Text? {
  ready = after.people_at(after.fiddler).filter(id => {
    passenger = after.passengers[id]
    is_new = passenger.knows(:medley) and not before.passengers[id].knows(:medley)
    is_new and passenger.is_met and passenger.instrument is not none
  })

  if ready.is_empty() { none } else { "{names(after, ready)} can now play the Medley." }
}

pub fn names(game: Game, ids: [Size]) -> Text { listed(ids.map(id => game.passengers[id].name)) }

// Returns what the guard calls out, if the fiddler's train has just left or arrived.
pub fn announcement(game: Game) -> Text? {
  :carriage(carriage) = game.fiddler else return none
  if game.is_over() { return none }

  timetable = game.timetable()
  working = timetable.working(carriage, game.now)
  train = timetable.train(carriage, game.now)
  match game.now % leg_minutes {
    0 => {
      changes = shunting(timetable.train(carriage, game.now - 1), train)
      "This is {working.from.title}{changes}."
    }
    minute if minute == standing_minutes => {
      changes = shunting(train, timetable.train(carriage, leg_start(game.now) + leg_minutes))
      "Next stop {working.to.title}{changes}."
    }
    else => none
  }
}

fn shunting(before: [Carriage], after: [Carriage]) -> Text {
  lost = listed(before.filter(each => not after.has(each)).map(each => each.letter()))
  gained = listed(after.filter(each => not before.has(each)).map(each => each.letter()))
  match (lost.is_empty(), gained.is_empty()) {
    (true, true) => ""
    (true, false) => ", where we join up with {gained}"
    (false, true) => ", where the train splits and we part from {lost}"
    (false, false) => ", where we exchange {lost} for {gained}"
  }
}

// Says where the fiddler is, and what happens next.
pub fn position(game: Game) -> Text {
  match game.fiddler {
    :platform(station) => "On the platform at {station.title}, {next_train(game, station)}"
    :carriage(carriage) => {
      working = game.timetable().working(carriage, game.now)
      start = leg_start(game.now)
      if start == leg_start(closing) {
        "At {working.from.title}, where the day ends"
      } else if is_standing(game.now) {
        "At {working.from.title}, leaving {clock(start + standing_minutes)} for {working.to.title}"
      } else {
        "On the way to {working.to.title}, arriving {clock(start + leg_minutes)}"
      }
    }
  }
}

fn next_train(game: Game, station: Station) -> Text {
  for minute in game.now..leg_start(closing) {
    if Carriage.all.any(each => Spot.carriage(each).station(game.timetable(), minute) == station) {
      return "next train leaves {clock(leg_start(minute) + standing_minutes)}"
    }
  }

  "no more trains today"
}

expect listed(["A"]) == "A" and listed(["A", "B", "C"]) == "A, B and C"
