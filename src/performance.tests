// Who stays to hear a tune, and who doesn't.
import random
import ./app { App }
import ./game { Game, everyone_met, staged }
import ./gig { Gig, gig_times }
import ./music { Instrument }
import ./testing/samples { musician, trio }
import ./testing/window { Window, down, left, right, up }
import ./travel { Journey, Travel }
import ./walking { all_spots }

fn Window.person(self, name: Str) -> Passenger {
  @app.game.passengers.first_where(each => each.name == name) else panic("nobody has that name")
}

test "Joy stays aboard at Midford for the Air, and then goes without a goodbye" {
  var window = trio()
  window.wait_until("09:22")
  window.press("2")
  for time in ["09:25", "09:26", "09:27"] {
    window.wait_until(time)
    expect window.person("Joy").is_at(:carriage(:c)) and not window.person("Joy").is_following
  }

  expect window.person("Joy").knows(:air)
  expect window.shows("5 listeners have learned it, and the hat takes 15 coins.")
  window.wait_until("09:28")
  expect window.person("Joy").is_at(:platform(:midford)) and window.app.messages.is_empty()
}

test "with no tune, Joy gets off at Midford" {
  var window = trio()
  window.wait_until("09:26")
  expect window.person("Joy").is_at(:platform(:midford))
}

test "once Joy knows the Air, it doesn't hold her" {
  var window = trio()
  window.press("2")
  window.wait_until("09:04")
  expect window.person("Joy").knows(:air)
  window.wait_until("09:22")
  window.press("2")
  window.wait_until("09:26")
  expect window.app.is_playing() and window.person("Joy").is_at(:platform(:midford))
}

test "walking out frees the listeners in that same minute, and doesn't lead them off" {
  var window = trio()
  window.wait_until("09:22")
  window.press("2")
  window.wait_until("09:26")
  window.press(down + down)
  expect window.shows("09:27") and window.shows("The Heron's Air falls apart without you")
  (joy, ned) = (window.person("Joy"), window.person("Ned"))
  expect joy.is_at(:platform(:midford)) and ned.is_at(:carriage(:c))
  expect not joy.knows(:air) and not ned.knows(:air)
}

test "two strangers ride past Crow Jn to hear the Air" {
  var window = Window.new(App.new(3), "\r{up}\r")
  window.wait_until("09:40")
  window.press("2")
  window.wait_until("09:45")
  game = window.app.game
  riders = game.people_at(game.fiddler).map(id => game.passengers[id]).filter(each => {
    each.travel.whereabouts is :traveling(_, journey) and journey.to == :crow and not each.is_met
  })

  expect riders.size == 2 and riders.count(each => each.instrument == :drum) == 1
  expect window.shows("6 here")
  expect window.shows("4 listeners have learned it, and the hat takes 14 coins.")
}

test "of two cellists with a change to make, only the one who doesn't know the Air stays" {
  var window = Window.new(App.new(5), "\r{up}{left}\r{right}{right}{right}\r{right}\r")
  window.wait_until("09:08")
  window.press("2")
  expect window.shows("with Eli") and window.person("Joy").knows(:air)
  for time in ["09:11", "09:12", "09:13"] {
    window.wait_until(time)
    expect window.person("Eve").is_at(:carriage(:c))
    if time == "09:11" { expect window.person("Joy").is_at(:carriage(:b)) }
  }

  expect window.person("Eve").knows(:air)
  expect window.shows("4 listeners have learned it, and the hat takes 14 coins.")
}

// On day 1, C stands at Midford from minute 30 to 35. This Polka runs from 29 to 33.
fn polka_for(take listener: Passenger, guitarist_due: Minute = 200) -> Game {
  guitarist = musician(:c, :midford, guitarist_due, :guitar, [:polka])
  var game = staged(29, :c, [guitarist, listener])
  game.strike_up(:polka)
  game
}

// Waits for the listener to leave the fiddler's carriage, and returns their last minute in it.
fn Game.see_off(edit self) -> Int {
  while @is_here(1) { @pass_minute(@fiddler) }
  @now - 1
}

test "anyone stays to the last note, unless they'd be late, and then for as long as they can" {
  (due, last) = each((31, 30), (32, 31), (33, 32), (34, 33), (200, 33))
  var listener = musician(:c, :midford, Minute(due))
  listener.is_met = each(true, false)
  listener.instrument = each(none, some(Instrument.drum))
  var game = polka_for(listener)
  expect game.see_off() == last and game.passengers[1].is_at(:platform(:midford))
  while game.performance is not none { game.pass_minute(game.fiddler) }
  expect game.passengers[1].knows(:polka) == (last == 33)
}

test "a listener leaves a tune to keep a promise" {
  now = each(29, 30)
  guitarist = musician(:c, :eastwick, 61, :guitar, [:polka])
  var game = staged(Minute(now), :c, [guitarist, musician(:c, :midford, 200)])
  gig = Gig { carriage: :f, at: 35 }
  game.book(gig)
  game.strike_up(:polka)
  expect game.see_off() == 33
  game.pass_minute(game.fiddler)
  expect game.passengers[1].is_at(gig.spot()) and game.set_list.size == 1
  expect game.passengers[1].knows(:polka) == (now == 29)
}

test "listeners are free once a tune has lost its player" {
  var game = polka_for(musician(:c, :midford, 200), guitarist_due: 32)
  expect game.see_off() == 32 and game.set_list.is_empty()
}

test "listeners don't come through the gangway with a fiddler who walks out" {
  var game = polka_for(musician(:c, :eastwick, 200))
  game.pass_minute(:carriage(each(Carriage.b, Carriage.d)))
  expect game.passengers[1].is_at(:carriage(:c)) and game.performance is none
}

const five_tunes: List<Tune> = [:polka, :air, :jig, :waltz, :reel]

fn medley_for(take listener: Passenger, now: Minute) -> Game {
  band = Instrument.all.map(instrument => musician(:c, :eastwick, 61, instrument, five_tunes))
  var game = staged(now, :c, [band[0], listener] + band[1..])
  game.strike_up(:medley)
  game
}

test "someone who comes in after the first note isn't held" {
  // C reaches Crow at minute 45, and the Medley ends at 46.
  (start, last) = each((Spot.platform(:midford), 45), (Spot.carriage(:c), 46))
  journey = Journey { to: :crow, due: 200, favorite_slot: 2 }
  travel = Travel { whereabouts: :traveling(start, journey) }
  var game = medley_for(Passenger { name: "Bea", travel }, 34)
  game.pass_minute(game.fiddler)
  expect game.see_off() == last
}

test "the Medley doesn't hold a musician who has it from five tunes" {
  (count, instrument, last) =
    each((5, some(Instrument.drum), 30), (4, some(Instrument.drum), 33), (5, none, 33))
  listener = Passenger { ..musician(:c, :midford, 40), instrument, tunes: five_tunes[..count] }
  var game = medley_for(listener, 21)
  expect game.see_off() == last
}

test "everyone else on the railway can ride past their stop for the longest tune" {
  band = Instrument.all.map(instrument => musician(:c, :eastwick, 61, instrument, five_tunes))
  crowd = List.filled(36, Passenger { ..musician(:c, :midford, 200), instrument: none })
  var window = Window.new(App.of(1, staged(29, :c, band + crowd)), "7")
  window.wait_until("09:36")
  expect window.shows("40 here") and window.app.game.followers().is_empty()
  expect window.shows("36 listeners have learned it, and the hat takes 184 coins.")
}

// Wanders, invites and books gigs all day, but plays nothing. Returns a checksum of where everyone
// was at each minute, and of who was following.
fn silent_day(day: u32) -> Int {
  var game = everyone_met(day), rng = random.new(day), sum = 0
  while not game.is_over() {
    if rng.choice(game.people_at(game.fiddler)) is some(id) and rng.chance(0.2) {
      game.invite(id) catch _ {}
    }

    if rng.chance(0.02) and rng.choice(gig_times(game.now)) is some(at) {
      game.book(Gig { carriage: Carriage.all[rng.below(8)], at }) catch _ {}
    }

    steps = all_spots.filter(spot => game.can_go_to(spot))
    game.pass_minute(if rng.chance(0.3) { steps[rng.below(steps.size)] } else { game.fiddler })
    for passenger in game.passengers {
      place = passenger.travel.spot()?.number() else all_spots.size
      sum = (sum * 37 + place * 2 + Int(passenger.is_following)) % 1_000_000_007
    }
  }

  sum
}

// These were recorded before listeners stayed for tunes.
test "a day with no tune goes as it always did" {
  expect [1, 2, 3, 4, 5].map(day => silent_day(u32(day)))
    == [237621474, 282297579, 493117139, 176118059, 205532791]
}
