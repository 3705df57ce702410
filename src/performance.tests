// When a tune counts, who learns it, and who stays to hear it.
import ./app { App }
import ./game { Game, staged, wait_until }
import ./gig { Gig }
import ./music { Instrument }
import ./testing/samples { musician, rider, trio }
import ./testing/window { Window, down, left, right, up }
import ./travel { Journey, Travel }

fn Window.person(self, name: Str) -> Passenger {
  @app.game.passengers.first_where(each => each.name == name) else panic("nobody has that name")
}

// Playing and learning

fn jig_band(drummer_due: Minute) -> List<Passenger> {
  [
    musician(:c, :eastwick, 61, :whistle, [:jig]),
    musician(:c, :midford, drummer_due, :drum, [:jig]),
  ]
}

test "a tune counts if its drummer can stay for the last note, and not if they're a minute short" {
  due = each(33, 34)
  var game = staged(27, :c, jig_band(due))
  game.strike_up(:jig)
  wait_until(edit game, 32)
  expect game.performance is not none and game.set_list.is_empty()
  wait_until(edit game, 33)
  expect game.performance is none and game.set_list.size == if due == 34 { 1 } else { 0 }
}

test "nobody takes over the part of a player who leaves" {
  stranger = Passenger { ..musician(:c, :eastwick, 61, :drum, [:jig]), is_met: false }
  var game = staged(27, :c, jig_band(33) + [stranger])
  game.strike_up(:jig)
  game.meet(2)
  wait_until(edit game, 33)
  expect game.missing_parts(:jig).is_empty()
  expect game.performance is none and game.set_list.is_empty()
}

test "a tune doesn't count if the fiddler walks out, even with the whole band" {
  var game = staged(16, :c, jig_band(100))
  game.invite(0)
  game.invite(1)
  game.strike_up(:jig)
  game.pass_minute(:carriage(:d))
  wait_until(edit game, 25)
  expect game.followers() == [0, 1] and game.set_list.is_empty()
}

test "a tune goes on through a split" {
  var game = staged(42, :c, [jig_band(100)[0], musician(:c, :eastwick, 61, :drum, [:jig])])
  game.strike_up(:jig)
  wait_until(edit game, 48)
  expect game.set_list == [Played { tune: :jig, ended: 48, players: [0, 1], learners: [] }]
}

test "a tune needs a carriage, and for each part someone there who's been met and knows it" {
  whistler = jig_band(100)[0]
  drummer = each(
    musician(:d, :eastwick, 61, :drum, [:jig]),
    musician(:c, :eastwick, 61, :drum, [:reel]),
    musician(:c, :eastwick, 61, :cello, [:jig]),
    Passenger { ..musician(:c, :eastwick, 61, :drum, [:jig]), is_met: false },
  )
  var game = staged(16, :c, [whistler, drummer])
  expect game.strike_up(:jig) fails :missing_part

  var on_platform = Game.new(1)
  expect on_platform.strike_up(:polka) fails :on_platform
}

test "a part goes to whoever can stay longest, and one tune is played at a time" {
  var game = staged(27, :c, jig_band(31) + [musician(:c, :eastwick, 61, :drum, [:jig])])
  game.strike_up(:jig)
  expect game.performance?.players == [0, 2]
  expect game.strike_up(:jig) fails :already_playing
}

test "only those who hear the whole tune learn it, and they can then play it" {
  stays = musician(:c, :eastwick, 61, :drum, [])
  var game =
    staged(27, :c, jig_band(34) + [stays, rider(:c, :midford, 31), rider(:d, :eastwick, 61)])
  game.strike_up(:jig)
  wait_until(edit game, 36)
  expect game.set_list[0].learners == [2]
  expect game.passengers.map(each => each.knows(:jig)) == [true, true, true, false, false]
  expect game.player_for(:jig, :drum) == 2
}

test "a musician's fifth tune gives them the medley" {
  cellist = musician(:c, :eastwick, 61, :cello, [:polka, :air, :waltz, :march])
  var game = staged(16, :c, jig_band(100) + [cellist])
  expect not game.passengers[2].knows(:medley)
  game.strike_up(:jig)
  wait_until(edit game, 22)
  expect game.passengers[2].knows(:medley)
}

test "a tune that's heard twice counts once toward the medley" {
  cellist = musician(:c, :eastwick, 61, :cello, [:polka, :air, :waltz])
  var game = staged(16, :c, jig_band(100) + [cellist])
  for _ in 0..2 {
    game.strike_up(:jig)
    wait_until(edit game, game.now + 6)
  }

  expect game.set_list.map(played => played.learners.size) == [1, 0]
  expect not game.passengers[2].knows(:medley)
}

// Listeners

test "Joy stays aboard at Midford for the Air, and then goes without a goodbye" {
  var window = trio()
  window.wait_until("09:22")
  window.press("2")
  for time in ["09:25", "09:26", "09:27"] {
    window.wait_until(time)
    expect window.person("Joy").is_at(:carriage(:c)) and not window.person("Joy").is_following
  }

  expect window.person("Joy").knows(:air)
  expect window.shows("5 listeners have learned it, and the hat takes 15 coins.")
  window.wait_until("09:28")
  expect window.person("Joy").is_at(:platform(:midford)) and window.app.messages.is_empty()
}

test "with no tune, Joy gets off at Midford" {
  var window = trio()
  window.wait_until("09:26")
  expect window.person("Joy").is_at(:platform(:midford))
}

test "once Joy knows the Air, it doesn't hold her" {
  var window = trio()
  window.press("2")
  window.wait_until("09:04")
  expect window.person("Joy").knows(:air)
  window.wait_until("09:22")
  window.press("2")
  window.wait_until("09:26")
  expect window.app.is_playing() and window.person("Joy").is_at(:platform(:midford))
}

test "walking out frees the listeners in that same minute, and doesn't lead them off" {
  var window = trio()
  window.wait_until("09:22")
  window.press("2")
  window.wait_until("09:26")
  window.press(down + down)
  expect window.shows("09:27") and window.shows("The Heron's Air falls apart without you")
  (joy, ned) = (window.person("Joy"), window.person("Ned"))
  expect joy.is_at(:platform(:midford)) and ned.is_at(:carriage(:c))
  expect not joy.knows(:air) and not ned.knows(:air)
}

test "two strangers ride past Crow Jn to hear the Air" {
  var window = Window.new(App.new(3), "\r{up}\r")
  window.wait_until("09:40")
  window.press("2")
  window.wait_until("09:45")
  game = window.app.game
  riders = game.people_at(game.fiddler).map(id => game.passengers[id]).filter(each => {
    each.travel.whereabouts is :traveling(_, journey) and journey.to == :crow and not each.is_met
  })

  expect riders.size == 2 and riders.count(each => each.instrument == :drum) == 1
  expect window.shows("6 here")
  expect window.shows("4 listeners have learned it, and the hat takes 14 coins.")
}

test "of two cellists with a change to make, only the one who doesn't know the Air stays" {
  var window = Window.new(App.new(5), "\r{up}{left}\r{right}{right}{right}\r{right}\r")
  window.wait_until("09:08")
  window.press("2")
  expect window.shows("with Eli") and window.person("Joy").knows(:air)
  for time in ["09:11", "09:12", "09:13"] {
    window.wait_until(time)
    expect window.person("Eve").is_at(:carriage(:c))
    if time == "09:11" { expect window.person("Joy").is_at(:carriage(:b)) }
  }

  expect window.person("Eve").knows(:air)
  expect window.shows("4 listeners have learned it, and the hat takes 14 coins.")
}

// On day 1, C stands at Midford from minute 30 to 35. This Polka runs from 29 to 33.
fn polka_for(take listener: Passenger, guitarist_due: Minute = 200) -> Game {
  guitarist = musician(:c, :midford, guitarist_due, :guitar, [:polka])
  var game = staged(29, :c, [guitarist, listener])
  game.strike_up(:polka)
  game
}

// Waits for the listener to leave the fiddler's carriage, and returns their last minute in it.
fn Game.see_off(edit self) -> Int {
  while @is_here(1) { @pass_minute(@fiddler) }
  @now - 1
}

test "anyone stays to the last note, unless they'd be late, and then for as long as they can" {
  (due, last) = each((31, 30), (32, 31), (33, 32), (34, 33), (200, 33))
  var listener = musician(:c, :midford, Minute(due))
  listener.is_met = each(true, false)
  listener.instrument = each(none, some(Instrument.drum))
  var game = polka_for(listener)
  expect game.see_off() == last and game.passengers[1].is_at(:platform(:midford))
  while game.performance is not none { game.pass_minute(game.fiddler) }
  expect game.passengers[1].knows(:polka) == (last == 33)
}

test "a listener leaves a tune to keep a promise" {
  now = each(29, 30)
  guitarist = musician(:c, :eastwick, 61, :guitar, [:polka])
  var game = staged(Minute(now), :c, [guitarist, musician(:c, :midford, 200)])
  gig = Gig { carriage: :f, at: 35 }
  game.book(gig)
  game.strike_up(:polka)
  expect game.see_off() == 33
  game.pass_minute(game.fiddler)
  expect game.passengers[1].is_at(gig.spot()) and game.set_list.size == 1
  expect game.passengers[1].knows(:polka) == (now == 29)
}

test "listeners are free once a tune has lost its player" {
  var game = polka_for(musician(:c, :midford, 200), guitarist_due: 32)
  expect game.see_off() == 32 and game.set_list.is_empty()
}

test "listeners don't come through the gangway with a fiddler who walks out" {
  var game = polka_for(musician(:c, :eastwick, 200))
  game.pass_minute(:carriage(each(Carriage.b, Carriage.d)))
  expect game.passengers[1].is_at(:carriage(:c)) and game.performance is none
}

const five_tunes: List<Tune> = [:polka, :air, :jig, :waltz, :reel]

fn medley_for(take listener: Passenger, now: Minute) -> Game {
  band = Instrument.all.map(instrument => musician(:c, :eastwick, 61, instrument, five_tunes))
  var game = staged(now, :c, [band[0], listener] + band[1..])
  game.strike_up(:medley)
  game
}

test "someone who comes in after the first note isn't held" {
  // C reaches Crow at minute 45, and the Medley ends at 46.
  (start, last) = each((Spot.platform(:midford), 45), (Spot.carriage(:c), 46))
  journey = Journey { to: :crow, due: 200, favorite_slot: 2 }
  travel = Travel { whereabouts: :traveling(start, journey) }
  var game = medley_for(Passenger { name: "Bea", travel }, 34)
  game.pass_minute(game.fiddler)
  expect game.see_off() == last
}

test "the Medley doesn't hold a musician who has it from five tunes" {
  (count, instrument, last) =
    each((5, some(Instrument.drum), 30), (4, some(Instrument.drum), 33), (5, none, 33))
  listener = Passenger { ..musician(:c, :midford, 40), instrument, tunes: five_tunes[..count] }
  var game = medley_for(listener, 21)
  expect game.see_off() == last
}

test "everyone else on the railway can ride past their stop for the longest tune" {
  band = Instrument.all.map(instrument => musician(:c, :eastwick, 61, instrument, five_tunes))
  crowd = List.filled(36, Passenger { ..musician(:c, :midford, 200), instrument: none })
  var window = Window.new(App.of(1, staged(29, :c, band + crowd)), "7")
  window.wait_until("09:36")
  expect window.shows("40 here") and window.app.game.followers().is_empty()
  expect window.shows("36 listeners have learned it, and the hat takes 184 coins.")
}
