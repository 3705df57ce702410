// The instructions, and the last page of the day.
import ./app { App }
import ./testing/samples { polka_app, screen_after }
import ./testing/window { Window, up }

test "the game opens with its instructions, and ? brings them back" {
  var window = Window.new(App.new(7))
  expect window.screen.contains("THE BAND ON THE TRAIN   Day 7")
  expect not screen_after("").contains("THE BAND") and screen_after("?").contains("THE BAND")
}

test "the instructions explain gigs" {
  screen = screen_after("?")
  expect screen.contains("g        Book a gig") and screen.contains("x calls the gig off.")
  expect screen.contains("Press Enter to play.")
}

test "the instructions say that listeners stay, and none of them is cut off at 80 by 24" {
  lines = screen_after("?").lines().map(line => Text(line.trim()))
  expect lines.has("Listeners who don't know it stay to the end, if they can spare the time.")
  expect lines[9..11]
    == ["Trains split, join and swap carriages, so read the signs on the roofs.", ""]
  expect lines[20].ends_with("See this page again, or quit.") and lines[23].ends_with("q quit")
}

test "the day ends with the set list, and Enter begins the next" {
  var window = Window.new(polka_app(16, 31), "1" + "w".repeat(100))
  screen = window.screen
  expect screen.contains("✓ The Platform Polka    at 09:15, with Ada")
  expect screen.contains("You gave 1 performance, taught 1 person and took 11 coins.")

  window.press("\r")
  expect window.screen.contains("08:55") and window.app.day == 2
}

test "a day with no tune ends on the way to the depot, with nothing in the hat" {
  var window = Window.new(App.new(2), "\r{up}")
  window.wait_until("16:55")
  expect window.screen.starts_with(" 16:55  At Saltby, where the day ends")
  expect window.is_in(:c) and window.shows("C to the depot")
  window.wait_until("17:00")
  expect window.shows("You gave 0 performances, taught 0 people and took 0 coins.")
  expect window.shows("The fiddle never left its case, but the views were good.")
}
