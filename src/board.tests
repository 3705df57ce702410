// Books gigs by the keys, and reads back what the screen says.
import extra/term_ui as ui
import ./app { App }
import ./game { everyone_met }
import ./gig { plain_moves }
import ./view

const up = "\x1b[A"
const down = "\x1b[B"
const right = "\x1b[C"
const left = "\x1b[D"

// A game on a terminal of 80 by 24, with the text that was last drawn there.
type Player { app: App, session: ui.Session, screen: Text = "" }

fn Player.new(take app: App, keys: Str = "") -> Player {
  var player = Player { app, session: ui.Session.new((80, 24)) }
  player.press(keys)
  player
}

// It's then 08:57 in C, beside Ali, a cellist who is due in Crow Jn by 11:46.
fn opening() -> Player { Player.new(App.new(2), "\r{up}\r") }

fn Player.press(edit self, keys: Str) {
  @session.send_keys(keys, uses_alt: false)
  edit app = @app
  @screen = @session
    .render((edit provider) => with ui.View = edit provider { view.show(edit app, (80, 24)) })
    .text()
}

// Says whether the screen has these words, however they're wrapped.
fn Player.sees(self, words: Str) -> Bool { @screen.words().list().join(" ").contains(words) }

fn Player.time(self) -> Text { @screen.lines()[0].trim()[..5] }

fn Player.wait_until(edit self, time: Str) {
  while @time() < time { @press(" ") }
}

fn Player.times(self) -> Text { @screen.lines()[times_row].words().list()[1..].join(" ") }

// Returns the heading of the details, as in "F at 09:30, at Midford".
fn Player.chosen(self) -> Text { @screen.lines()[details_row].trim() }

// Goes to the top of this time's column, and returns the carriages that ↓ then passes.
fn Player.column(edit self, time: Str) -> Text {
  @press(left.repeat(7))
  for _ in 0..7 {
    if not @chosen().contains(time) { @press(right) }
  }

  @press(up.repeat(7))
  var letters = ""
  while @chosen().contains(time) and not letters.contains(@chosen()[..1]) {
    letters.add(@chosen()[..1])
    @press(down)
  }

  letters
}

fn Player.choose(edit self, letter: Str, time: Str) {
  expect @column(time).contains(letter)
  while not @chosen().starts_with(letter) { @press(up) }
}

test "the page shows who can come to each gig, and what they could play" {
  var player = opening()
  player.press("{right}\r{right}\rg")
  expect player.times() == "09:00 09:15 09:30 09:45 10:00 10:15 10:30 10:45"
  expect player.column("09:00") == "CD" and player.column("09:15") == "ABCD"

  player.choose("B", "09:15")
  expect player.sees(
    "B at 09:15, at Alder Jn Can come: Joy (guitar), Ali (cello) and Ned (whistle) Could play: Polka★ and Air★"
  )
  player.choose("B", "09:30")
  expect player.sees(
    "B at 09:30, at Midford Can come: Ali (cello) and Ned (whistle) Could play: Air★"
  )
  player.choose("F", "09:30")
  expect player.sees("F at 09:30, at Midford Can come: Ali (cello) Could play: Air★")
  expect player.screen.lines()[times_row + 6].contains("[ 1★]") and player.time() == "08:59"
}

test "a gig only has a star while it offers a tune that hasn't been played" {
  var player = opening()
  player.press("g")
  expect player.sees("[ 1★]")
  player.press("2     g")
  expect player.sees("Could play: Air✓") and player.screen.count("★") == 1
}

test "someone in town can come to the gigs after their return" {
  var player = Player.new(App.new(3), "\r{up}\r")
  player.wait_until("09:42")
  player.press("n")
  expect player.sees("in Crow Jn until 11:03")
  player.press("g")
  expect player.times() == "09:45 10:00 10:15 10:30 10:45 11:00 11:15 11:30"

  var open = List<Text>()
  for time in player.times().words() {
    for _ in 0..player.column(time).size {
      if player.sees("Can come: Viv") { open.push(player.chosen()[..10].replace(" at ", "")) }
      player.press(up)
    }
  }

  expect open.join(" ") == "H11:15 G11:15 F11:15 E11:15 G11:30 F11:30 E11:30 D11:30"
}

test "the page opens and closes like the others, and looking changes nothing" {
  var player = opening()
  before = copy player.app
  player.press("g{right}{down}")
  player.press(each("g", " ", "\x1b", "mm"))
  expect player.app == before
}

test "nothing can be chosen if the last train has gone" {
  var player = Player.new(App.new(2), "\r" + "w".repeat(7))
  player.wait_until("16:00")
  player.press("g{right}{down}")
  expect player.times() == "16:15 16:30 16:45" and player.sees("You can't reach any of these")
  expect not player.sees("[")
}

test "the arrows lead to just the gigs that can be reached, and the page marks the same ones" {
  day = u32(each(1, 2))
  var player = Player.new(App.of(day, everyone_met(day)), each(Text(""), "{up}www"))
  player.press("g")
  game = copy player.app.game
  for index, at in gig_times(game.now) {
    reachable = Carriage.all.filter(carriage => {
      plain_moves(game.timetable(), game.fiddler, game.now, Gig { carriage, at }) is not none
    })

    expect player.column(clock(at)) == reachable.map(each => each.letter()).join("")
    for carriage in Carriage.all {
      cell = player.screen.lines()[times_row + 1 + Int(carriage)].char_list()[10 + 9 * index]
      expect (cell != '·') == reachable.has(carriage)
    }
  }
}
