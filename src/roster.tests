// The list of the people around the fiddler.
import ./game { staged }
import ./testing/samples { musician }
import ./testing/window { Window, left, up }
import ./timetable { Minute, Station }

test "the list only gives a name, tunes and a destination after a meeting" {
  var window = Window.new(App.new(1), "\r{up}w")
  before = window.screen
  passenger = window.app.game.passengers[window.app.beside() else panic("nobody's aboard")]
  :traveling(_, journey) = passenger.travel.whereabouts else panic("they're aboard")
  expect not before.contains(passenger.name)

  window.press("\r")
  row = window.screen.lines().first_where(line => line.starts_with("▸")) else ""
  expect row.contains(passenger.name)
    and passenger.tunes.all(tune => row.contains(tune.short_title))
  expect row.contains(journey.to.title) and row.contains(clock(journey.due))
}

// Returns what the list says under "Can stay" for the first person in it.
fn can_stay(screen: Str) -> Text {
  row = screen.lines()[2 + scene.height]
  row.words().list()[if row.starts_with("▸") { 5 } else { 4 }..].join(" ")
}

test "a follower stays for just as long as the list says" {
  (to, due, minutes, shown) = each(
    (Station.midford, 31, 10, "10m"),
    (Station.midford, 40, 14, "14m"),
    (Station.eastwick, 61, 40, "40m"),
    (Station.eastwick, 120, 44, "44m"),
  )
  var window = Window.new(App.of(1, staged(20, :c, [musician(:c, to, Minute(due))])))
  expect can_stay(window.screen) == shown

  window.press("{left}\r")
  for spare in reverse 0..=minutes {
    expect can_stay(window.screen) == "{spare}m with you"
    window.press(" ")
  }

  expect window.screen.contains("I must go") and not window.app.game.is_here(0)
}
