// The picture of the trains and the platform.
import ./game { staged }
import ./testing/samples { musician, screen_after }
import ./testing/window { Window, right, up }

test "the day opens on the platform, beside a train" {
  screen = screen_after("")
  expect screen.contains("08:55  On the platform at Saltby")
  expect screen.contains(" C to ") and screen.contains(" D to ") and not screen.contains(" A to ")
}

test "a joined train is drawn whole, and both trains are drawn at Midford" {
  expect screen_after("{up}ww").count("╰─╯") == 3
  expect screen_after("{up}wwww").count("╰─╯") == 6
}

test "the scenery moves while the train does, and the clock waits for the player" {
  var window = Window.new(App.new(1), "\r{up}w")
  before = window.screen
  window.idle(1s)
  expect window.screen != before and window.app.game.now == 5
}

test "everyone on the railway can crowd into one carriage, and be reached" {
  crowd = List.filled(40, musician(:c, :eastwick, 61))
  var window = Window.new(App.of(1, staged(20, :c, crowd)), right.repeat(36))
  screen = window.screen
  expect window.app.seat == 39 and window.app.game.now == 20
  expect screen.contains("+32") and screen.contains("40 here") and screen.contains("▸ Ada")
}
