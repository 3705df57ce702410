// Who stays to hear a tune, and who doesn't.
import random
import extra/term_ui as ui
import ./app { App }
import ./game { Game, everyone_met }
import ./gig { Gig, gig_times }
import ./view
import ./walking { all_spots }

const up = "\x1b[A"
const down = "\x1b[B"
const right = "\x1b[C"
const left = "\x1b[D"

// A game on a terminal of 80 by 24, with the text that was last drawn there.
type Player { app: App, session: ui.Session, screen: Text = "" }

fn Player.new(day: u32, keys: Str) -> Player {
  var player = Player { app: App.new(day), session: ui.Session.new((80, 24)) }
  player.press(keys)
  player
}

fn Player.press(edit self, keys: Str) {
  @session.send_keys(keys, uses_alt: false)
  edit app = @app
  @screen = @session
    .render((edit provider) => with ui.View = edit provider { view.show(edit app, (80, 24)) })
    .text()
}

// Says whether the screen has these words, however they're wrapped.
fn Player.sees(self, words: Str) -> Bool { @screen.words().list().join(" ").contains(words) }

fn Player.wait_until(edit self, time: Str) {
  while not @screen.starts_with(" {time}") { @press(" ") }
}

fn Player.person(self, name: Str) -> Passenger {
  @app.game.passengers.first_where(each => each.name == name) else panic("nobody has that name")
}

// It's then 08:59 in C, with Ali, Ned and Joy, a guitarist who is going to Midford.
fn trio() -> Player { Player.new(2, "\r{up}\r{right}\r{right}\r") }

test "Joy stays aboard at Midford for the Air, and then goes without a goodbye" {
  var player = trio()
  player.wait_until("09:22")
  player.press("2")
  for time in ["09:25", "09:26", "09:27"] {
    player.wait_until(time)
    expect player.person("Joy").is_at(:carriage(:c)) and not player.person("Joy").is_following
  }

  expect player.person("Joy").knows(:air)
  expect player.sees("5 listeners have learned it, and the hat takes 15 coins.")
  player.wait_until("09:28")
  expect player.person("Joy").is_at(:platform(:midford)) and player.app.messages.is_empty()
}

test "with no tune, Joy gets off at Midford" {
  var player = trio()
  player.wait_until("09:26")
  expect player.person("Joy").is_at(:platform(:midford))
}

test "once Joy knows the Air, it doesn't hold her" {
  var player = trio()
  player.press("2")
  player.wait_until("09:04")
  expect player.person("Joy").knows(:air)
  player.wait_until("09:22")
  player.press("2")
  player.wait_until("09:26")
  expect player.app.is_playing() and player.person("Joy").is_at(:platform(:midford))
}

test "walking out frees the listeners in that same minute, and doesn't lead them off" {
  var player = trio()
  player.wait_until("09:22")
  player.press("2")
  player.wait_until("09:26")
  player.press(down + down)
  expect player.sees("09:27") and player.sees("The Heron's Air falls apart without you")
  (joy, ned) = (player.person("Joy"), player.person("Ned"))
  expect joy.is_at(:platform(:midford)) and ned.is_at(:carriage(:c))
  expect not joy.knows(:air) and not ned.knows(:air)
}

test "two strangers ride past Crow Jn to hear the Air" {
  var player = Player.new(3, "\r{up}\r")
  player.wait_until("09:40")
  player.press("2")
  player.wait_until("09:45")
  game = player.app.game
  riders = game.people_at(game.fiddler).map(id => game.passengers[id]).filter(each => {
    each.travel.whereabouts is :traveling(_, journey) and journey.to == :crow and not each.is_met
  })

  expect riders.size == 2 and riders.count(each => each.instrument == :drum) == 1
  expect player.sees("6 here")
  expect player.sees("4 listeners have learned it, and the hat takes 14 coins.")
}

test "of two cellists with a change to make, only the one who doesn't know the Air stays" {
  var player = Player.new(5, "\r{up}{left}\r{right}{right}{right}\r{right}\r")
  player.wait_until("09:08")
  player.press("2")
  expect player.sees("with Eli") and player.person("Joy").knows(:air)
  for time in ["09:11", "09:12", "09:13"] {
    player.wait_until(time)
    expect player.person("Eve").is_at(:carriage(:c))
    if time == "09:11" { expect player.person("Joy").is_at(:carriage(:b)) }
  }

  expect player.person("Eve").knows(:air)
  expect player.sees("4 listeners have learned it, and the hat takes 14 coins.")
}

// Wanders, invites and books gigs all day, but plays nothing. Returns a checksum of where everyone
// was at each minute, and of who was following.
fn silent_day(day: u32) -> Int {
  var game = everyone_met(day), rng = random.new(day), sum = 0
  while not game.is_over() {
    if rng.choice(game.people_at(game.fiddler)) is some(id) and rng.chance(0.2) {
      game.invite(id) catch _ {}
    }

    if rng.chance(0.02) and rng.choice(gig_times(game.now)) is some(at) {
      game.book(Gig { carriage: Carriage.all[rng.below(8)], at }) catch _ {}
    }

    steps = all_spots.filter(spot => game.can_go_to(spot))
    game.pass_minute(if rng.chance(0.3) { steps[rng.below(steps.size)] } else { game.fiddler })
    for passenger in game.passengers {
      place = passenger.travel.spot()?.number() else all_spots.size
      sum = (sum * 37 + place * 2 + Int(passenger.is_following)) % 1_000_000_007
    }
  }

  sum
}

// These were recorded before listeners stayed for tunes.
test "a day with no tune goes as it always did" {
  expect [1, 2, 3, 4, 5].map(day => silent_day(u32(day)))
    == [237621474, 282297579, 493117139, 176118059, 205532791]
}
