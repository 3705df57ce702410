import ./game { staged }
import ./passenger { Passenger }
import ./testing/samples { band_names, medley_app, musician, polka_app }
import ./testing/window { Window, down, left, right, up, words_of }
import ./timetable { Minute, Station }

// Returns the text on the screen after these keys are typed on day 1, past its title page.
fn screen_after(keys: Str) -> Text { Window.new(App.new(1), "\r{keys}").screen }

test "the day opens on the platform, beside a train" {
  screen = screen_after("")
  expect screen.contains("08:55  On the platform at Saltby")
  expect screen.contains(" C to ") and screen.contains(" D to ") and not screen.contains(" A to ")
}

test "Space waits a minute" { expect screen_after("  ").contains("08:57") }

test "a joined train is drawn whole, and both trains are drawn at Midford" {
  expect screen_after("{up}ww").count("╰─╯") == 3
  expect screen_after("{up}wwww").count("╰─╯") == 6
}

test "the scenery moves while the train does, and the clock waits for the player" {
  var window = Window.new(App.new(1), "\r{up}w")
  before = window.screen
  window.idle(1s)
  expect window.screen != before and window.app.game.now == 5
}

test "a screen of any size can be drawn" (columns: u8, rows: u8) {
  window = Window.new(App.new(1), each("", "\r", "m", "n", "t", "g"), (Int(columns), Int(rows)))
  expect window.screen.contains("08:55") == (columns >= 80 and rows >= 24)
}

test "the list only gives a name, tunes and a destination after a meeting" {
  var window = Window.new(App.new(1), "\r{up}w")
  before = window.screen
  passenger = window.app.game.passengers[window.app.beside() else panic("nobody's aboard")]
  :traveling(_, journey) = passenger.travel.whereabouts else panic("they're aboard")
  expect not before.contains(passenger.name)

  window.press("\r")
  row = window.screen.lines().first_where(line => line.starts_with("▸")) else ""
  expect row.contains(passenger.name)
    and passenger.tunes.all(tune => row.contains(tune.short_title))
  expect row.contains(journey.to.title) and row.contains(clock(journey.due))
}

// Returns what the list says under "Can stay" for the first person in it.
fn can_stay(screen: Str) -> Text {
  row = screen.lines()[2 + scene.height]
  row.words().list()[if row.starts_with("▸") { 5 } else { 4 }..].join(" ")
}

test "a follower stays for just as long as the list says" {
  (to, due, minutes, shown) = each(
    (Station.midford, 31, 10, "10m"),
    (Station.midford, 40, 14, "14m"),
    (Station.eastwick, 61, 40, "40m"),
    (Station.eastwick, 120, 44, "44m"),
  )
  var window = Window.new(App.of(1, staged(20, :c, [musician(:c, to, Minute(due))])))
  expect can_stay(window.screen) == shown

  window.press("{left}\r")
  for spare in reverse 0..=minutes {
    expect can_stay(window.screen) == "{spare}m with you"
    window.press(" ")
  }

  expect window.screen.contains("I must go") and not window.app.game.is_here(0)
}

test "a tune is offered, plays by itself, and fills the hat" {
  var window = Window.new(polka_app(16, 31))
  expect window.screen.contains("Press 1 for the Polka.")
  window.press("1")
  for _ in 0..4 {
    expect window.screen.contains("♫ The Platform Polka")
    window.idle(music_minute)
  }

  expect window.screen.contains("♪ 1/7  11 coins") and window.app.game.now == 20
}

test "the Medley is announced, offered on its key, and listed at the end of the day" {
  var window = Window.new(medley_app([]))
  expect not window.screen.contains("7 for the Medley")

  window.press("1    ")
  screen = window.words()
  expect screen.contains("Dev can now play the Medley.") and screen.contains("7 for the Medley.")

  window.press("7")
  expect window.screen.contains("♫ The Day Pass Medley {"░".repeat(24)} with Ada, Bea, Cal and Dev")
  window.press("w".repeat(100))
  expect window.screen.contains("✓ The Day Pass Medley   at 09:27, with Ada, Bea, Cal and Dev")
}

test "the map shows the trains and each carriage's stops, and takes no time" {
  screen = screen_after("{up}wwm")
  expect screen.contains("●ABCD▶") and screen.contains("◀EFGH●")
  expect screen.contains("Arrives  09:10     09:25     09:40     09:55")
  expect screen.contains("   C     Alder Jn  Midford   Crow Jn   Eastwick")
  expect screen_after("m ").contains("08:55") and screen_after("mm").contains("walk")
}

test "the notebook has only the musicians who have been met" {
  expect screen_after("n").contains("Musicians you meet will keep in touch here.")

  var window = Window.new(polka_app(16, 31), "n")
  row = window.screen.lines()[3]
  expect row.words().list() == ["Ada", "guitar", "Polka", "Midford", "09:26", "in", "C"]

  window.press("nwwwn")
  expect window.screen.contains("in Midford for the day")
}

// Meets the musician by the door, waits until `time` and opens the notebook. Returns their row,
// without the instrument and the tunes.
fn notebook_row(day: u32, time: Str) -> Text {
  var window = Window.new(App.new(day), "\r{up}\r")
  window.wait_until(time)
  window.press("n")
  row = window.screen.lines()[3]
  "{row.words().list()[0]}: {words_of(row[roster.journey_column..])}"
}

test "a musician whose next journey can't be made today is in town for the day" {
  (day, time, row) = each(
    (10, "15:27", "Dot: in Midford for the day"),
    (10, "16:47", "Dot: in Midford for the day"),
    (10, "16:48", "Dot: in Midford for the day"),
    (10, "16:59", "Dot: in Midford for the day"),
    (25, "14:57", "Ann: in Saltby for the day"),
    (16, "16:42", "Raj: in Alder Jn for the day"),
    (3, "15:57", "Viv: in Highfell for the day"),
    (2, "15:57", "Ali: in Highfell for the day"),
  )
  expect notebook_row(u32(day), time) == row
}

test "a musician is back when the notebook says, even for the last train" {
  (day, time, row) = each(
    (16, "14:42", "Raj: in Crow Jn until 16:03"),
    (16, "16:03", "Raj: Alder Jn 17:00 at Crow Jn"),
    (50, "15:42", "Pip: in Alder Jn until 16:08"),
    (50, "16:08", "Pip: Crow Jn 17:00 at Alder Jn"),
    (3, "09:42", "Viv: in Crow Jn until 11:03"),
    (3, "11:03", "Viv: Saltby 12:06 at Crow Jn"),
  )
  expect notebook_row(u32(day), time) == row
}

test "the tune book shows who could play each part, and a tune can be started from it" {
  var window = Window.new(polka_app(16, 31), "t")
  lines = window.screen.lines().map(line => Text(line.trim()))
  expect lines[3..7]
    == ["1  The Platform Polka  4 minutes", "Ada", "2  The Heron's Air  5 minutes", "???"]

  window.press("1")
  expect window.screen.contains("♫ The Platform Polka")
}

test "the game opens with its instructions, and ? brings them back" {
  var window = Window.new(App.new(7))
  expect window.screen.contains("THE BAND ON THE TRAIN   Day 7")
  expect not screen_after("").contains("THE BAND") and screen_after("?").contains("THE BAND")
}

test "the instructions explain gigs" {
  screen = screen_after("?")
  expect screen.contains("g        Book a gig") and screen.contains("x calls the gig off.")
  expect screen.contains("Press Enter to play.")
}

test "the instructions say that listeners stay, and none of them is cut off at 80 by 24" {
  lines = screen_after("?").lines().map(line => Text(line.trim()))
  expect lines.has("Listeners who don't know it stay to the end, if they can spare the time.")
  expect lines[9..11]
    == ["Trains split, join and swap carriages, so read the signs on the roofs.", ""]
  expect lines[20].ends_with("See this page again, or quit.") and lines[23].ends_with("q quit")
}

test "the day ends with the set list, and Enter begins the next" {
  var window = Window.new(polka_app(16, 31), "1" + "w".repeat(100))
  screen = window.screen
  expect screen.contains("✓ The Platform Polka    at 09:15, with Ada")
  expect screen.contains("You gave 1 performance, taught 1 person and took 11 coins.")

  window.press("\r")
  expect window.screen.contains("08:55") and window.app.day == 2
}

test "everyone on the railway can crowd into one carriage, and be reached" {
  crowd = List.filled(40, musician(:c, :eastwick, 61))
  var window = Window.new(App.of(1, staged(20, :c, crowd)), right.repeat(36))
  screen = window.screen
  expect window.app.seat == 39 and window.app.game.now == 20
  expect screen.contains("+32") and screen.contains("40 here") and screen.contains("▸ Ada")
}

// Returns followers in carriage B, who have to stay on its train to be in Sandmouth in time.
fn big_band(count: Size, take tunes: List<Tune>) -> List<Passenger> {
  band_names.first_items(count).map(name => {
    Passenger { ..musician(:b, :sandmouth, 61, :guitar, tunes), name, is_following: true }
  })
}

test "fourteen followers who are left behind at once all say goodbye" {
  band = big_band(14, [])
  var window = Window.new(App.of(1, staged(34, :b, band)), down + down)
  screen = window.words()
  for each in band {
    expect screen.contains("{each.name}: “I must go, to make Sandmouth by 09:56.”")
  }
}

test "however large the band, all that's said can be read, and so can the clock and the keys" {
  (count, rows) = (each(0..=15), each(24, 27))

  // The fiddler leaves them by a door or a gangway, or teaches them all their fifth tune.
  (now, keys) = each((34, "{down} {down}"), (44, "{right} ".repeat(17)), (30, Text("1 w")))
  soloist = Passenger { ..musician(:b, :sandmouth, 61, :guitar, [:polka]), name: "Zoe" }
  band = big_band(count, [:air, :jig, :waltz, :reel]) + [soloist]
  var window = Window.new(App.of(1, staged(Minute(now), :b, band)), size: (80, rows))
  for key in keys.words() {
    window.press(key)
    words = window.words()
    expect words.contains(window.app.messages.join(" "))
      and words.contains(window.app.warning() else "")
    expect words.starts_with(clock(window.app.game.now)) and words.ends_with("? help")
  }
}
