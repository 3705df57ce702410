// Gives each kind of warning, lets other things happen, and then presses the same key again. The
// second press has to do just what the screen was saying by then.
import extra/term_ui as ui
import ./app { App, polka_app }
import ./game { musician, staged }
import ./gig { Gig }
import ./passenger { Passenger }
import ./timetable { Carriage, Minute }
import ./view

const up = "\x1b[A"
const down = "\x1b[B"
const right = "\x1b[C"
const left = "\x1b[D"

const walking_out = "Walking out would end the tune. Press again to go anyway."

// None of these is an answer to a warning.
table Interlude | keys: Str {
  pause         | ""
  glance        | "mm"
  open_tunes    | "t"
  escape        | "\x1b"
  unused_key    | "x"
}

fn render(edit session: ui.Session, edit app: App) -> Text {
  frame = session.render((edit provider) => with ui.View = edit provider {
    view.show(edit app, (80, 24))
  })

  frame.text().words().list().join(" ")
}

// Ada can play the Polka, and is going all the way. Bea is following.
fn with_follower(now: Minute, take bea: Passenger) -> App {
  ada = musician(:c, :eastwick, 61, :guitar, [:polka])
  App.of(1, staged(now, :c, [ada, Passenger { ..bea, name: "Bea", is_following: true }]))
}

// The same, but both have promised to be in their carriage as it leaves Midford.
fn with_gig(now: Minute, take bea: Passenger) -> App {
  var game = with_follower(now, bea).game
  game.book(Gig { carriage: :c, at: 35 })
  App.of(1, game)
}

test "a second press costs just what the screen says" (interludes: List<Interlude>) {
  set_time_limit(120s)

  // The doors close at minutes 20 and 35, and the train splits to the west of C at 45.
  (start, lead_in, key) = each(
    (polka_app(16, 31), "", "q"),
    (polka_app(16, 31), "1", "q"),
    (polka_app(28, 31), "", "1"),
    (polka_app(15, 31), "1", down),
    (polka_app(18, 31), "1", down),
    (polka_app(42, 200), "1{left}", left),
    (with_follower(34, musician(:c, :eastwick, 61)), "", down),
    (with_follower(30, musician(:c, :midford, 31)), "1{left}", left),
    (with_gig(34, musician(:c, :eastwick, 200)), "", down),
    (with_gig(34, musician(:c, :eastwick, 200)), "1{left}", left),
  )
  var app = start, session = ui.Session.new((80, 24))
  session.send_keys(lead_in + key)
  var screen = render(edit session, edit app)
  expect screen.contains("again to")

  for interlude in interludes.first_items(8) {
    if interlude is :pause { session.advance(450ms) } else { session.send_keys(interlude.keys) }
    screen = render(edit session, edit app)
  }

  before = copy app.game
  session.send_keys(key)
  _ = render(edit session, edit app)

  after = app.game
  has_begun = before.performance is none and after.performance is not none
  has_walked_out = before.performance is not none and after.performance is none
  has_lost_bea = after.followers().size < before.followers().size
  expect screen.contains("Press q again to give up the day.") == session.has_quit()
  expect screen.contains("Press again to play anyway.") == has_begun
  expect screen.contains("Press again to go anyway.") == (has_walked_out or has_lost_bea)
  expect screen.contains("Walking out would end the tune.") == has_walked_out
  is_for_gig = before.booking is not none
  expect screen.contains("Bea would be late from there.") == (has_lost_bea and not is_for_gig)
  expect screen.contains("You and Bea would miss the gig from there.")
    == (has_lost_bea and is_for_gig)
}

// Meets the musician by the door, begins the Air at 09:10 and presses these keys. It then plays on
// by itself for this many minutes. Returns what the screen says.
fn air_at_alder(edit session: ui.Session, edit app: App, keys: Str, minutes: Size) -> Text {
  session.send_keys("\r{up}\r{" ".repeat(13)}2{keys}")
  var screen = render(edit session, edit app)
  expect screen.starts_with("09:10") and screen.contains(walking_out)
  for _ in 0..minutes {
    session.advance(450ms)
    screen = render(edit session, edit app)
  }

  screen
}

test "a second press goes through the gangway, past people who have boarded since the first" {
  (day, key, presses, to) = each((4, left, 1, Carriage.b), (10, right, 3, Carriage.d))
  var app = App.new(u32(day)), session = ui.Session.new((80, 24))
  screen = air_at_alder(edit session, edit app, key.repeat(presses), 1)
  expect screen.starts_with("09:11") and screen.contains(walking_out)

  session.send_keys(key)
  after = render(edit session, edit app)
  expect app.game.fiddler == :carriage(to)
  expect after.starts_with("09:12") and after.contains("falls apart without you")
}

test "once the tune has finished, the warning has gone, and its key only steps to the next person" {
  var app = App.new(4), session = ui.Session.new((80, 24))
  screen = air_at_alder(edit session, edit app, left, 5)
  expect screen.starts_with("09:15") and not screen.contains("again")

  session.send_keys(left)
  after = render(edit session, edit app)
  expect app.game.fiddler == :carriage(:c)
  expect after.starts_with("09:15") and after.contains("▸ Someone with a guitar")
}
