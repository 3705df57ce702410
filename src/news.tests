// The top row and the guard's calls. Words that answer a key are tested with what the key does.
import ./app { App }
import ./testing/window { Window, up }

test "the top row gives the next arrival, and the guard calls an exchange and a split" {
  var window = Window.new(App.new(2), "\r{up}www")
  expect window.screen.starts_with(" 09:15  On the way to Midford, arriving 09:25")
  expect window.shows("Next stop Midford, where we exchange D for H.")
  window.press("www")
  expect window.time() == "09:40"
  expect window.shows("This is Crow Jn, where the train splits and we part from A.")
}
