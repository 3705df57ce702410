// The one way that tests play the game by its keys, and read its screen.
import extra/term_ui as ui
import ../app { App }
import ../roster
import ../timetable { Carriage }
import ../view

pub const up = "\x1b[A"
pub const down = "\x1b[B"
pub const right = "\x1b[C"
pub const left = "\x1b[D"
pub const escape = "\x1b"

// A game on a pretend terminal, with the text that was last drawn there.
pub type Window {
  pub readonly app: App,
  pub readonly screen: Text = "",
  session: ui.Session,
  size: (Int, Int),
}

pub fn Window.new(take app: App, keys: Str = "", size: (Int, Int) = (80, 24)) -> Window {
  var window = Window { app, session: ui.Session.new(size), size }
  window.press(keys)
  window
}

fn Window.render(edit self) {
  size = @size
  edit app = @app
  @screen = @session
    .render((edit provider) => with ui.View = edit provider { view.show(edit app, size) })
    .text()
}

pub fn Window.press(edit self, keys: Str) {
  @session.send_keys(keys, uses_alt: false)
  @render()
}

// Lets real time go by with no key pressed. A tune plays on by a minute in each 450ms.
pub fn Window.idle(edit self, time: Duration) {
  @session.advance(time)
  @render()
}

// Presses Space until the clock shows that time.
pub fn Window.wait_until(edit self, time: Str) {
  while @time() < time { @press(" ") }
  expect @time() == time
}

// Presses w until it's that time or later, and returns the times at which it stopped.
pub fn Window.long_waits(edit self, time: Str) -> Text {
  var stops = List<Text>()
  while @time() < time {
    @press("w")
    stops.push(@time())
  }

  stops.join(" ")
}

pub fn Window.resize(edit self, size: (Int, Int)) {
  @resize_unnoticed(size)
  @render()
}

// The screen isn't drawn again before the next key or timer.
pub fn Window.resize_unnoticed(edit self, size: (Int, Int)) {
  @size = size
  @session.resize(size)
}

pub fn Window.has_quit(self) -> Bool { @session.has_quit() }

// Returns the time on the screen's clock.
pub fn Window.time(self) -> Text { @screen.lines()[0].trim()[..5] }

// Returns what the screen says, however it's wrapped.
pub fn Window.words(self) -> Text { words_of(@screen) }

pub fn Window.shows(self, words: Str) -> Bool { @words().contains(words) }

pub fn Window.is_in(self, carriage: Carriage) -> Bool { @app.game.fiddler == :carriage(carriage) }

// Returns the tunes' numbers that are lit above the list of people.
pub fn Window.lit_numbers(self) -> Text {
  roster.draw(@app, 2).runs()[0].filter(run => run.style.reverse).map(run => run.text).join(" ")
}

// Returns someone's row in the notebook.
pub fn Window.note_on(edit self, name: Str) -> Text {
  @press("n")
  row = @screen.lines().first_where(line => line.contains(name)) else panic("they've been met")
  words = words_of(row)
  @press("n")
  words
}

// Returns the heading of the details on the gig page, as in "F at 09:30, at Midford".
pub fn Window.chosen_gig(self) -> Text { @screen.lines()[13].trim() }

// Goes to the top of this time's column, and returns the carriages that ↓ then passes.
pub fn Window.gig_column(edit self, time: Str) -> Text {
  @press(left.repeat(7))
  for _ in 0..7 {
    if not @chosen_gig().contains(time) { @press(right) }
  }

  @press(up.repeat(7))
  var letters = ""
  while @chosen_gig().contains(time) and not letters.contains(@chosen_gig()[..1]) {
    letters.add(@chosen_gig()[..1])
    @press(down)
  }

  letters
}

pub fn Window.choose_gig(edit self, letter: Str, time: Str) {
  expect @gig_column(time).contains(letter)
  while not @chosen_gig().starts_with(letter) { @press(up) }
}

// Books a gig by the keys, starting from the railway.
pub fn Window.book(edit self, letter: Str, time: Str) {
  @press("g")
  @choose_gig(letter, time)
  @press("\r")
}

// Returns the text with a single space between its words.
pub fn words_of(text: Str) -> Text { text.words().list().join(" ") }
