// Gives each kind of warning, lets other things happen, and then presses the same key again. The
// second press has to do just what the screen was saying by then.
import ./app { App }
import ./game { staged }
import ./gig { Gig }
import ./passenger { Passenger }
import ./testing/samples { musician, polka_app }
import ./testing/window { Window, down, escape, left, right, up }
import ./timetable { Carriage, Minute }

const walking_out = "Walking out would end the tune. Press again to go anyway."

// None of these is an answer to a warning.
table Interlude | keys: Str {
  pause         | ""
  glance        | "mm"
  open_tunes    | "t"
  escape        | escape
  unused_key    | "x"
}

// Ada can play the Polka, and is going all the way. Bea is following.
fn with_follower(now: Minute, take bea: Passenger) -> App {
  ada = musician(:c, :eastwick, 61, :guitar, [:polka])
  App.of(1, staged(now, :c, [ada, Passenger { ..bea, name: "Bea", is_following: true }]))
}

// The same, but both have promised to be in their carriage as it leaves Midford.
fn with_gig(now: Minute, take bea: Passenger) -> App {
  var game = with_follower(now, bea).game
  game.book(Gig { carriage: :c, at: 35 })
  App.of(1, game)
}

test "a second press costs just what the screen says" (interludes: List<Interlude>) {
  set_time_limit(120s)

  // The doors close at minutes 20 and 35, and the train splits to the west of C at 45.
  (start, lead_in, key) = each(
    (polka_app(16, 31), "", "q"),
    (polka_app(16, 31), "1", "q"),
    (polka_app(28, 31), "", "1"),
    (polka_app(15, 31), "1", down),
    (polka_app(18, 31), "1", down),
    (polka_app(42, 200), "1{left}", left),
    (with_follower(34, musician(:c, :eastwick, 61)), "", down),
    (with_follower(30, musician(:c, :midford, 31)), "1{left}", left),
    (with_gig(34, musician(:c, :eastwick, 200)), "", down),
    (with_gig(34, musician(:c, :eastwick, 200)), "1{left}", left),
  )
  var window = Window.new(start, lead_in + key)
  expect window.shows("again to")

  for interlude in interludes.first_items(8) {
    if interlude is :pause { window.idle(450ms) } else { window.press(interlude.keys) }
  }

  (before, screen) = (copy window.app.game, window.words())
  window.press(key)

  after = window.app.game
  has_begun = before.performance is none and after.performance is not none
  has_walked_out = before.performance is not none and after.performance is none
  has_lost_bea = after.followers().size < before.followers().size
  expect screen.contains("Press q again to give up the day.") == window.has_quit()
  expect screen.contains("Press again to play anyway.") == has_begun
  expect screen.contains("Press again to go anyway.") == (has_walked_out or has_lost_bea)
  expect screen.contains("Walking out would end the tune.") == has_walked_out
  is_for_gig = before.booking is not none
  expect screen.contains("Bea would be late from there.") == (has_lost_bea and not is_for_gig)
  expect screen.contains("You and Bea would miss the gig from there.")
    == (has_lost_bea and is_for_gig)
}

// Meets the musician by the door, begins the Air at 09:10 and presses these keys. It then plays on
// by itself for this many minutes.
fn air_at_alder(day: u32, keys: Str, minutes: Size) -> Window {
  var window = Window.new(App.new(day), "\r{up}\r{" ".repeat(13)}2{keys}")
  expect window.time() == "09:10" and window.shows(walking_out)
  for _ in 0..minutes { window.idle(450ms) }
  window
}

test "a second press goes through the gangway, past people who have boarded since the first" {
  (day, key, presses, to) = each((4, left, 1, Carriage.b), (10, right, 3, Carriage.d))
  var window = air_at_alder(u32(day), key.repeat(presses), 1)
  expect window.time() == "09:11" and window.shows(walking_out)

  window.press(key)
  expect window.app.game.fiddler == :carriage(to)
  expect window.time() == "09:12" and window.shows("falls apart without you")
}

test "once the tune has finished, the warning has gone, and its key only steps to the next person" {
  var window = air_at_alder(4, left, 5)
  expect window.time() == "09:15" and not window.shows("again")

  window.press(left)
  expect window.app.game.fiddler == :carriage(:c)
  expect window.time() == "09:15" and window.shows("▸ Someone with a guitar")
}
