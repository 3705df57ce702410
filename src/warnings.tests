// What takes a second press, what the warning says, and what that press then does.
import ./app { App }
import ./game { Game, staged }
import ./gig { Gig }
import ./passenger { Passenger }
import ./testing/samples { musician, opening, polka_app, trio, with_gig_in_f }
import ./testing/window { Window, down, escape, left, right, up }
import ./timetable { Carriage, Minute, closing }

// Steps through a door or a gangway

test "a move that would lose a follower takes a second press" {
  var app = App.of(1, staged(34, :c, [musician(:c, :eastwick, 61)]))
  app.walk(:west)
  app.talk()
  app.use_door(:lower)
  expect app.game.now == 34
    and app.warning() == "Ada would be late from there. Press again to go anyway."
  app.use_door(:lower)
  expect app.game.fiddler == :platform(:midford) and app.game.passengers[0].is_at(:carriage(:c))
  expect app.messages == ["Ada: “I must go, to make Eastwick by 09:56.”"]
}

test "walking out on a tune takes a second press" {
  var app = polka_app(15, 31)
  app.play(:polka)
  app.use_door(:lower)
  expect app.is_playing()
    and app.warning() == "Walking out would end the tune. Press again to go anyway."
  app.use_door(:lower)
  expect app.messages == ["The Platform Polka falls apart without you, and doesn't count."]
}

test "boarding by a door that would lose the gig takes a second press" {
  var window = with_gig_in_f(opening())
  window.wait_until("09:28")
  window.press(down + down)
  expect window.time() == "09:29" and window.app.game.fiddler == :platform(:midford)
  expect window.shows("You would miss the gig from there. Press again to go anyway.")

  var heedless = copy window
  heedless.press(down)
  expect heedless.time() == "09:30" and heedless.is_in(:g) and heedless.shows("You missed the gig")

  window.press(left + left + down)
  expect window.is_in(:f) and window.shows("Ali has come as promised") and not window.shows("again")
}

test "a step that only makes the way to the gig longer has no warning" {
  var window = with_gig_in_f(opening())
  window.wait_until("09:25")
  window.press(down + down)
  expect window.time() == "09:27" and window.is_in(:g) and not window.shows("again")
  expect window.shows("Walk through to F by 09:29.")
}

test "a gig that's already out of reach holds up no step" {
  var window = with_gig_in_f(opening())
  window.wait_until("09:29")
  expect window.shows("You can no longer make it.")
  window.press(down)
  expect window.app.game.fiddler == :platform(:midford) and not window.shows("again")
}

test "one warning names the fiddler and a follower, and going anyway leaves the promise" {
  var window = with_gig_in_f(opening())
  window.press("\r")
  window.wait_until("09:28")
  window.press(left + left)
  expect window.is_in(:c)
  expect window.shows("You and Ali would miss the gig from there. Press again to go anyway.")
  window.press(left)
  expect window.is_in(:b) and window.shows("Gig: F at 09:30, Midford. You can no longer make it.")
  window.wait_until("09:30")
  expect window.note_on("Ali").ends_with("in F")
}

test "the fiddler comes first in a list of those who would miss the gig" {
  var window = opening()
  window.press("\r{right}\r\r")
  window.book("B", "09:15")
  window.wait_until("09:14")
  window.press(down)
  expect window.shows("Ned would be late from there. You and Ali would miss the gig from there.")
  window.press(right.repeat(3))
  expect window.shows("You, Ali and Ned would miss the gig from there. Press again to go anyway.")
}

test "the gig isn't blamed for a follower whose deadline alone would part them from the fiddler" {
  band = [("Ada", 61), ("Bea", 200)].map(((name, due)) => {
    Passenger { ..musician(:c, :eastwick, Minute(due)), name, is_following: true }
  })

  var window = Window.new(App.of(1, staged(34, :c, band)))
  window.book("C", "09:30")
  expect window.shows("Ada and Bea promise")
  window.press(down)
  expect window.shows("Ada would be late from there. You and Bea would miss the gig from there.")
  window.press(down)
  expect window.shows("Ada: “I must go, to make Eastwick by 09:56.”")
  expect window.shows("Bea: “I must go, to make the gig in C at 09:30.” You missed the gig")
}

// Tunes

test "a tune that can't be finished takes a second press, and falls apart" {
  var app = polka_app(28, 31)
  app.play(:polka)
  expect not app.is_playing()
  expect app.warning()
    == "Ada can stay 2 minutes, and the Polka takes 4. Press again to play anyway."
  app.play(:polka)
  for _ in 0..10 { app.play_on() }
  expect app.messages.has("The Platform Polka falls apart without Ada, and doesn't count.")
}

test "the warning names whichever player is a minute short, and isn't given otherwise" {
  (short, due) = (each(0, 1), each(33, 34))
  var band = [
    musician(:c, :eastwick, 61, :whistle, [:jig]),
    musician(:c, :eastwick, 61, :drum, [:jig]),
  ]
  band[short].name = "Bea"
  band[short].travel = musician(:c, :midford, Minute(due)).travel
  var app = App.of(1, staged(27, :c, copy band[..]))
  app.play(:jig)
  expect app.is_playing() == (due == 34)
  if due == 33 {
    expect app.warning()
      == "Bea can stay 5 minutes, and the Jig takes 6. Press again to play anyway."
    app.play(:jig)
  }

  for _ in 0..6 { app.play_on() }
  expect app.game.set_list.size == if due == 34 { 1 } else { 0 }
}

test "the day's last tune leaves its player a minute to get off" {
  now = Minute(closing - each(5, 4))
  last_stop = Game.new(1).timetable().working(:c, closing).from
  var app = App.of(1, staged(now, :c, [musician(:c, last_stop, closing, :guitar, [:polka])]))
  app.play(:polka)
  expect app.is_playing() == (now == closing - 5)

  if not app.is_playing() { app.play(:polka) }
  for _ in 0..4 { app.play_on() }
  expect app.game.set_list.size == if now == closing - 5 { 1 } else { 0 }
}

test "a tune that ends at the last minute for the gig is suggested, and begins at once" {
  var window = with_gig_in_f(trio())
  window.wait_until("09:24")
  expect window.shows("Press 1 for the Polka.") and window.lit_numbers() == "1"
  window.press("1")
  window.wait_until("09:28")
  expect window.shows("♪ 1/7") and window.shows("Get off at Midford by 09:28, which is now.")
}

test "a tune that would lose the gig isn't suggested, takes a second press, and then counts" {
  var window = with_gig_in_f(trio())
  window.wait_until("09:25")
  expect not window.shows("Press") and window.lit_numbers() == ""
  window.press("1")
  expect window.shows("The Polka would make you miss the gig. Press again to play anyway.")
  expect not window.app.is_playing()
  window.press("1")
  window.wait_until("09:29")
  expect window.shows("♪ 1/7 14 coins") and window.shows("You can no longer make it.")
}

test "one warning gives both a player who can't finish and the gig" {
  var window = with_gig_in_f(trio())
  window.wait_until("09:25")
  window.press("2")
  expect window.shows(
    "Ali can stay 3 minutes before leaving for the gig, and the Air takes 5."
      + " The Air would make you miss the gig. Press again to play anyway."
  )
  window.press("2")
  expect window.shows("♫ The Heron's Air")
}

test "in the gig's carriage, a tune takes a second press if it would run past the gig's minute" {
  var window = opening()
  window.book("C", "09:30")
  window.wait_until("09:25")
  var prompt = copy window
  expect prompt.shows("Press 2 for the Air.")
  prompt.press("2")
  expect prompt.shows("♫ The Heron's Air")

  window.wait_until("09:26")
  expect not window.shows("Press") and window.lit_numbers() == ""
  window.press("2")
  expect window.shows("The Air would still be playing at the gig. Press again to play anyway.")
  window.press("2")
  window.wait_until("09:30")
  expect window.shows("Ali has come as promised") and window.shows("♪ 0/7")
  window.wait_until("09:31")
  expect window.shows("♪ 1/7")
}

test "a gig that's already out of reach holds up no tune" {
  ada = Passenger { ..musician(:c, :eastwick, 61, :guitar, [:polka]), is_met: false }
  var window = Window.new(App.of(1, staged(33, :c, [ada, musician(:f, :saltby, 200)])))
  window.book("F", "09:30")
  window.press("{left}\r")
  expect window.shows("You can no longer make it.") and window.shows("Press 1 for the Polka.")
  window.press("1")
  expect window.app.is_playing()
}

// Quitting

test "quitting in the middle of a day takes two presses in a row" {
  (keys, quits) = each(("q", true), ("\r q", false), ("\r q q", false), ("\r qq", true))
  var window = Window.new(App.new(1), keys)
  expect window.has_quit() == quits
}

// When other things happen between the two presses

test "a look at the map takes down a warning, since the next press no longer overrides it" {
  var window = Window.new(App.new(1), "\r{up}q")
  expect window.shows("Press q again to give up the day.")
  window.press("mm")
  expect not window.shows("again")
}

test "the offer to walk out on a tune is taken down when the doors close" {
  var window = Window.new(polka_app(18, 31), "1{down}")
  for _ in 0..2 {
    expect window.screen.contains("Press again to go anyway.")
    window.idle(450ms)
  }

  expect not window.screen.contains("again")
  expect window.app.is_playing() and window.app.game.now == 20
}

test "the second press still walks out on a tune that has played on for a minute" {
  var app = polka_app(15, 31)
  app.play(:polka)
  app.use_door(:lower)
  app.play_on()
  app.use_door(:lower)
  expect app.game.fiddler == :platform(:alder) and app.game.set_list.is_empty()
}

test "a second press doesn't lose a follower whom the warning never named" {
  var app = App.of(1, staged(30, :c, [musician(:c, :eastwick, 61, :guitar, [:polka])]))
  app.walk(:west)
  app.talk()
  app.play(:polka)
  app.use_door(:lower)
  expect app.warning() == "Walking out would end the tune. Press again to go anyway."

  // The tune plays on by itself, until the doors are about to close.
  for _ in 0..4 { app.play_on() }
  app.use_door(:lower)
  expect app.game.followers() == [0] and app.game.now == 34
  expect app.warning() == "Ada would be late from there. Press again to go anyway."
  app.use_door(:lower)
  expect app.game.fiddler == :platform(:midford)
}

test "a step is warned about again if the tune has played on until it would lose the gig" {
  var window = with_gig_in_f(trio())
  window.wait_until("09:25")
  window.press("11")
  window.wait_until("09:27")
  window.press(left.repeat(5))
  expect window.shows("Walking out would end the tune. Press again to go anyway.")
  window.idle(450ms)
  expect window.time() == "09:28" and window.shows("Walking out would end the tune.")
  expect not window.shows("Press again")
  window.press(left)
  expect window.is_in(:c)
  expect window.shows(
    "Walking out would end the tune. You would miss the gig from there. Press again to go anyway."
  )
  window.press(left)
  expect window.is_in(:b)
}

// None of these is an answer to a warning.
table Interlude | keys: Str {
  pause         | ""
  glance        | "mm"
  open_tunes    | "t"
  escape        | escape
  unused_key    | "x"
}

// Ada can play the Polka, and is going all the way. Bea is following.
fn with_follower(now: Minute, take bea: Passenger) -> App {
  ada = musician(:c, :eastwick, 61, :guitar, [:polka])
  App.of(1, staged(now, :c, [ada, Passenger { ..bea, name: "Bea", is_following: true }]))
}

// The same, but both have promised to be in their carriage as it leaves Midford.
fn with_gig(now: Minute, take bea: Passenger) -> App {
  var game = with_follower(now, bea).game
  game.book(Gig { carriage: :c, at: 35 })
  App.of(1, game)
}

// Gives each kind of warning, lets other things happen, and then presses the same key again.
test "a second press costs just what the screen says" (interludes: List<Interlude>) {
  set_time_limit(120s)

  // The doors close at minutes 20 and 35, and the train splits to the west of C at 45.
  (start, lead_in, key) = each(
    (polka_app(16, 31), "", "q"),
    (polka_app(16, 31), "1", "q"),
    (polka_app(28, 31), "", "1"),
    (polka_app(15, 31), "1", down),
    (polka_app(18, 31), "1", down),
    (polka_app(42, 200), "1{left}", left),
    (with_follower(34, musician(:c, :eastwick, 61)), "", down),
    (with_follower(30, musician(:c, :midford, 31)), "1{left}", left),
    (with_gig(34, musician(:c, :eastwick, 200)), "", down),
    (with_gig(34, musician(:c, :eastwick, 200)), "1{left}", left),
  )
  var window = Window.new(start, lead_in + key)
  expect window.shows("again to")

  for interlude in interludes.first_items(8) {
    if interlude is :pause { window.idle(450ms) } else { window.press(interlude.keys) }
  }

  (before, screen) = (copy window.app.game, window.words())
  window.press(key)

  after = window.app.game
  has_begun = before.performance is none and after.performance is not none
  has_walked_out = before.performance is not none and after.performance is none
  has_lost_bea = after.followers().size < before.followers().size
  expect screen.contains("Press q again to give up the day.") == window.has_quit()
  expect screen.contains("Press again to play anyway.") == has_begun
  expect screen.contains("Press again to go anyway.") == (has_walked_out or has_lost_bea)
  expect screen.contains("Walking out would end the tune.") == has_walked_out
  is_for_gig = before.booking is not none
  expect screen.contains("Bea would be late from there.") == (has_lost_bea and not is_for_gig)
  expect screen.contains("You and Bea would miss the gig from there.")
    == (has_lost_bea and is_for_gig)
}

const walking_out = "Walking out would end the tune. Press again to go anyway."

// Meets the musician by the door, begins the Air at 09:10 and presses these keys. It then plays on
// by itself for this many minutes.
fn air_at_alder(day: u32, keys: Str, minutes: Size) -> Window {
  var window = Window.new(App.new(day), "\r{up}\r{" ".repeat(13)}2{keys}")
  expect window.time() == "09:10" and window.shows(walking_out)
  for _ in 0..minutes { window.idle(450ms) }
  window
}

test "a second press goes through the gangway, past people who have boarded since the first" {
  (day, key, presses, to) = each((4, left, 1, Carriage.b), (10, right, 3, Carriage.d))
  var window = air_at_alder(u32(day), key.repeat(presses), 1)
  expect window.time() == "09:11" and window.shows(walking_out)

  window.press(key)
  expect window.app.game.fiddler == :carriage(to)
  expect window.time() == "09:12" and window.shows("falls apart without you")
}

test "once the tune has finished, the warning has gone, and its key only steps to the next person" {
  var window = air_at_alder(4, left, 5)
  expect window.time() == "09:15" and not window.shows("again")

  window.press(left)
  expect window.app.game.fiddler == :carriage(:c)
  expect window.time() == "09:15" and window.shows("▸ Someone with a guitar")
}
