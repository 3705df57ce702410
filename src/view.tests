// What the keys do on the railway page, and how its messages are laid out.
import ./game { staged }
import ./passenger { Passenger }
import ./testing/samples { band_names, medley_app, musician, opening, polka_app, screen_after }
import ./testing/window { Window, down, left, right }
import ./timetable { Minute }

test "Space waits a minute" { expect screen_after("  ").contains("08:57") }

test "a screen of any size can be drawn" (columns: u8, rows: u8) {
  window = Window.new(App.new(1), each("", "\r", "m", "n", "t", "g"), (Int(columns), Int(rows)))
  expect window.screen.contains("08:55") == (columns >= 80 and rows >= 24)
}

fn Window.key_row(self) -> Text { @screen.lines()[23] }

test "the row of keys says whether Enter would invite a musician, or let them go" {
  var window = opening()
  expect window.key_row().contains("Enter invite")
  window.press("\r")
  expect window.key_row().contains("Enter let go")
  window.press("\r")
  expect window.shows("Ali: “See you down the line.”") and window.key_row().contains("Enter invite")
  expect window.time() == "08:57"
}

test "Enter meets someone with no instrument, and after that only talks" {
  var window = opening()
  window.press(left)
  expect window.shows("▸ A passenger") and window.key_row().contains("Enter meet")
  window.press("\r")
  expect window.shows("“I'm Dev. I have to be in Sandmouth by 12:01, for the cheese fair.”")
  expect window.key_row().contains("Enter talk")
  window.press("\r")
  expect window.shows("Dev: “I can't play a note, but I'd love to listen.”")
  expect window.time() == "08:58"
}

test "a tune is offered, plays by itself, and fills the hat" {
  var window = Window.new(polka_app(16, 31))
  expect window.screen.contains("Press 1 for the Polka.")
  window.press("1")
  for _ in 0..4 {
    expect window.screen.contains("♫ The Platform Polka")
    window.idle(music_minute)
  }

  expect window.screen.contains("♪ 1/7  11 coins") and window.app.game.now == 20
}

test "the Medley is announced, offered on its key, and listed at the end of the day" {
  var window = Window.new(medley_app([]))
  expect not window.screen.contains("7 for the Medley")

  window.press("1    ")
  screen = window.words()
  expect screen.contains("Dev can now play the Medley.") and screen.contains("7 for the Medley.")

  window.press("7")
  expect window.screen.contains("♫ The Day Pass Medley {"░".repeat(24)} with Ada, Bea, Cal and Dev")
  window.press("w".repeat(100))
  expect window.screen.contains("✓ The Day Pass Medley   at 09:27, with Ada, Bea, Cal and Dev")
}

// Returns followers in carriage B, who have to stay on its train to be in Sandmouth in time.
fn big_band(count: Size, take tunes: List<Tune>) -> List<Passenger> {
  band_names.first_items(count).map(name => {
    Passenger { ..musician(:b, :sandmouth, 61, :guitar, tunes), name, is_following: true }
  })
}

test "fourteen followers who are left behind at once all say goodbye" {
  band = big_band(14, [])
  var window = Window.new(App.of(1, staged(34, :b, band)), down + down)
  screen = window.words()
  for each in band {
    expect screen.contains("{each.name}: “I must go, to make Sandmouth by 09:56.”")
  }
}

test "however large the band, all that's said can be read, and so can the clock and the keys" {
  (count, rows) = (each(0..=15), each(24, 27))

  // The fiddler leaves them by a door or a gangway, or teaches them all their fifth tune.
  (now, keys) = each((34, "{down} {down}"), (44, "{right} ".repeat(17)), (30, Text("1 w")))
  soloist = Passenger { ..musician(:b, :sandmouth, 61, :guitar, [:polka]), name: "Zoe" }
  band = big_band(count, [:air, :jig, :waltz, :reel]) + [soloist]
  var window = Window.new(App.of(1, staged(Minute(now), :b, band)), size: (80, rows))
  for key in keys.words() {
    window.press(key)
    words = window.words()
    expect words.contains(window.app.messages.join(" "))
      and words.contains(window.app.warning() else "")
    expect words.starts_with(clock(window.app.game.now)) and words.ends_with("? help")
  }
}

test "a warning that names sixteen, and their goodbyes, can all be read above the way to the gig" {
  band =
    band_names.map(name => Passenger { ..musician(:b, :sandmouth, 200), name, is_following: true })
  var window = Window.new(App.of(1, staged(34, :b, band)))
  window.book("B", "09:45")
  window.press(down)
  expect window.shows(
    "You, {band_names[..15].join(", ")} and Flo would miss the gig from there. Press again to go anyway."
  )
  window.press(down)
  expect band_names.all(name => window.shows("{name}: “I must go, to make the gig in B at 09:45.”"))
  expect window.time() == "09:30" and window.shows("Gig: B at 09:45, Crow Jn. You can no longer")
}
