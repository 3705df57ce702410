// Shrinks and enlarges the terminal in the middle of play.
import ./app { App }
import ./game { staged }
import ./testing/samples { musician, polka_app }
import ./testing/window { Window, down, left, right, up, words_of }
import ./timetable { closing }

const notice = "Please enlarge to 80x24. The day is paused."
const quit_warning = "Press q again to give up the day."

fn day_two_after(keys: Str) -> Window { Window.new(App.new(2), keys) }

test "a game that starts in a small terminal waits on its instructions" {
  var window = Window.new(App.new(2), size: (70, 20))
  window.press("\r      ")
  small = window.words()
  window.resize((80, 24))
  expect window.words().starts_with("08:55") and window.shows("THE BAND ON THE TRAIN")
  expect small == notice
}

test "keys are dropped if the terminal is one column or one row short" {
  var window = day_two_after("\r{up}")
  window.resize(each((79, 24), (80, 23)))
  window.press("wwwm\r{right}2{down}")
  window.resize((80, 24))
  expect window.words().starts_with("08:56") and window.app.page is :railway
  expect window.app.game.fiddler == :carriage(:c)
  expect window.shows("▸ Someone with a cello")
}

test "a tune waits while the terminal is small, and then goes on at its usual pace" {
  var window = day_two_after("\r{up}\r2")
  window.resize((70, 20))
  for _ in 0..50 { window.idle(100ms) }
  window.resize((80, 24))
  for time in ["08:57", "08:58", "08:59", "09:00", "09:01"] {
    window.idle(449ms)
    expect window.words().starts_with(time) and window.shows("♪ 0/7")
    expect window.shows("♫ The Heron's Air")
    window.idle(1ms)
  }

  expect window.words().starts_with("09:02") and window.shows("♪ 1/7 14 coins")
}

test "a small terminal shows the warning about quitting, and a second q quits" {
  var window = day_two_after("\r{up}")
  window.resize((30, 10))
  window.press("q")
  expect not window.has_quit() and window.words() == "{quit_warning} {notice}"
  window.press("q")
  expect window.has_quit()
}

test "Enter doesn't throw away results that can't be seen" {
  var window = day_two_after("\r" + "w".repeat(100))
  window.resize((70, 20))
  window.press("\r")
  window.resize((80, 24))
  expect window.words().starts_with("17:00") and window.shows("END OF THE LINE Day 2")
}

test "a move that was warned about can't be confirmed unseen" {
  var window = day_two_after("\r{up}\r2{down}")
  window.resize((70, 20))
  window.press(down)
  window.resize((80, 24))
  expect window.app.game.fiddler == :carriage(:c) and window.shows("♫ The Heron's Air")
  expect window.shows("Walking out would end the tune. Press again to go anyway.")
}

test "a tune stops as soon as the terminal shrinks, even before it's redrawn" {
  var window = day_two_after("\r{up}\r2")
  window.resize_unnoticed((70, 20))
  window.idle(5s)
  window.resize((80, 24))
  expect window.words().starts_with("08:57")
}

test "the warning about quitting isn't shown once a tune has played out the day" {
  terminus = staged(closing, :c, []).timetable().working(:c, closing).from
  ada = musician(:c, terminus, closing, :guitar, [:polka])
  var window = Window.new(App.of(1, staged(closing - 1, :c, [ada])))
  window.press("11q")
  expect window.shows(quit_warning)
  window.idle(450ms)
  window.resize((70, 20))
  expect window.app.game.is_over() and window.words() == notice
}

// Every key of the game but q, and one that does nothing.
const other_keys =
  "{up},{down},{left},{right},\r, ,w,1,2,3,4,5,6,7,t,m,n,g,?,\x1b,x,z".split(',').list()

type KeyIndex = Int where 0 <= it < other_keys.size

table Shape | size: (Int, Int) | is_big_enough: Bool {
  standard  | (80, 24)         | true
  large     | (121, 40)        | true
  narrow    | (79, 40)         | false
  short     | (121, 23)        | false
  small     | (70, 20)         | false
}

type Step = press(KeyIndex) | quit | wait | resize(Shape)

// Returns a game on one of its pages, with a tune or a warning, or at either end of the day.
fn any_window() -> Window {
  (app, lead_in) = each(
    (App.new(2), Text("")),
    (App.new(2), Text("\r")),
    (App.new(2), "\r{up}\r"),
    (polka_app(16, 31), Text("1")),
    (polka_app(16, 31), Text("1m")),
    (polka_app(16, 31), Text("1q")),
    (polka_app(16, 31), "1{down}"),
    (polka_app(28, 31), Text("1")),
    (App.of(1, staged(closing, :c, [])), Text("")),
  )
  Window.new(app, lead_in)
}

// The twin's terminal is never resized. Of what happens in a small one, it only gets the q.
test "the day goes just as if the time in a small terminal had never been" (steps: List<Step>) {
  set_time_limit(120s)
  var window = any_window(), shape = Shape.standard
  var twin = copy window
  for step in [Step.resize(:small)] + steps.first_items(20) {
    before = copy window
    match step {
      :resize(next) => {
        shape = next
        window.resize(shape.size)
      }
      :wait => {
        window.idle(450ms)
        if shape.is_big_enough { twin.idle(450ms) }
      }
      :press(index) => {
        window.press(other_keys[index])
        if shape.is_big_enough { twin.press(other_keys[index]) }
      }
      :quit => {
        window.press("q")
        twin.press("q")
      }
    }

    expect window.app == twin.app and window.has_quit() == twin.has_quit()
    if window.has_quit() {
      is_in_mid_day = 0 < before.app.game.now < closing
      expect before.shows(quit_warning) == is_in_mid_day
      return
    }

    if shape.is_big_enough {
      expect window.screen.lines()[0].trim() == twin.screen.lines()[0].trim()
    } else {
      is_warned = twin.shows(quit_warning)
      expect window.words() == if is_warned { "{quit_warning} {notice}" } else { notice }
      expect window.app.game == before.app.game and window.app.day == before.app.day
    }
  }
}

test "at any size that's too small, the screen has as many rows of its words as fit" {
  (columns, rows) = (each(0, 1, 2, 7, 12, 32, 33, 42, 43, 79), each(0, 1, 2, 3, 23, 80))
  (keys, words) = each(("", Text(notice)), ("q", "{quit_warning} {notice}"))
  var window = day_two_after("\r{up}")
  window.resize((columns, 100))
  window.press(keys)
  if columns > 0 {
    expect window.words().replace(" ", "") == words.replace(" ", "")
  }

  whole = window.screen.lines().first_items(rows).join(" ")
  before = copy window.app
  window.resize((columns, rows))
  window.press("\r w{down}")
  expect window.words() == words_of(whole) and window.app == before
}
