// The example in README.md has to run as it's shown there.
import ./app { App }
import ./testing/window { Window, up }

const readme: Str = embed "../README.md"

test "the keys in README.md lead to its picture, and then to its applause" {
  var window = Window.new(App.new(2), "\r")
  expect window.shows("08:55 On the platform at Saltby")
  window.press(up)
  expect window.is_in(:c) and window.shows("▸ Someone with a cello")
  window.press("\r")
  expect readme.contains(window.screen)

  window.press("2")
  for _ in 0..5 { window.idle(450ms) }
  applause = window.screen.lines()[21..23].join("\n")
  expect window.time() == "09:02" and applause.contains("Applause") and readme.contains(applause)
}
