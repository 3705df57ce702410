// Books gigs by the keys, and reads back what the screen says.
import extra/term_ui as ui
import ./app { App }
import ./game { everyone_met, musician, staged }
import ./gig { plain_moves }
import ./music { Instrument }
import ./passenger { Passenger }
import ./roster
import ./view

const up = "\x1b[A"
const down = "\x1b[B"
const right = "\x1b[C"
const left = "\x1b[D"

// A game on a terminal of 80 by 24, with the text that was last drawn there.
type Player { app: App, session: ui.Session, screen: Text = "" }

fn Player.new(take app: App, keys: Str = "") -> Player {
  var player = Player { app, session: ui.Session.new((80, 24)) }
  player.press(keys)
  player
}

// It's then 08:57 in C, beside Ali, a cellist who is due in Crow Jn by 11:46.
fn opening() -> Player { Player.new(App.new(2), "\r{up}\r") }

fn Player.press(edit self, keys: Str) {
  @session.send_keys(keys, uses_alt: false)
  edit app = @app
  @screen = @session
    .render((edit provider) => with ui.View = edit provider { view.show(edit app, (80, 24)) })
    .text()
}

// Says whether the screen has these words, however they're wrapped.
fn Player.sees(self, words: Str) -> Bool { @screen.words().list().join(" ").contains(words) }

fn Player.time(self) -> Text { @screen.lines()[0].trim()[..5] }

fn Player.wait_until(edit self, time: Str) {
  while @time() < time { @press(" ") }
}

fn Player.times(self) -> Text { @screen.lines()[times_row].words().list()[1..].join(" ") }

// Returns the heading of the details, as in "F at 09:30, at Midford".
fn Player.chosen(self) -> Text { @screen.lines()[details_row].trim() }

// Goes to the top of this time's column, and returns the carriages that ↓ then passes.
fn Player.column(edit self, time: Str) -> Text {
  @press(left.repeat(7))
  for _ in 0..7 {
    if not @chosen().contains(time) { @press(right) }
  }

  @press(up.repeat(7))
  var letters = ""
  while @chosen().contains(time) and not letters.contains(@chosen()[..1]) {
    letters.add(@chosen()[..1])
    @press(down)
  }

  letters
}

fn Player.choose(edit self, letter: Str, time: Str) {
  expect @column(time).contains(letter)
  while not @chosen().starts_with(letter) { @press(up) }
}

fn Player.book(edit self, letter: Str, time: Str) {
  @press("g")
  @choose(letter, time)
  @press("\r")
}

// Returns someone's row in the notebook.
fn Player.note_on(edit self, name: Str) -> Text {
  @press("n")
  row = @screen.lines().first_where(line => line.contains(name)) else panic("they've been met")
  words = row.words().list().join(" ")
  @press("n")
  words
}

test "the page shows who can come to each gig, and what they could play" {
  var player = opening()
  player.press("{right}\r{right}\rg")
  expect player.times() == "09:00 09:15 09:30 09:45 10:00 10:15 10:30 10:45"
  expect player.column("09:00") == "CD" and player.column("09:15") == "ABCD"

  player.choose("B", "09:15")
  expect player.sees(
    "B at 09:15, at Alder Jn Can come: Joy (guitar), Ali (cello) and Ned (whistle) Could play: Polka★ and Air★"
  )
  player.choose("B", "09:30")
  expect player.sees(
    "B at 09:30, at Midford Can come: Ali (cello) and Ned (whistle) Could play: Air★"
  )
  player.choose("F", "09:30")
  expect player.sees("F at 09:30, at Midford Can come: Ali (cello) Could play: Air★")
  expect player.screen.lines()[times_row + 6].contains("[ 1★]") and player.time() == "08:59"
}

test "a gig only has a star while it offers a tune that hasn't been played" {
  var player = opening()
  player.press("g")
  expect player.sees("[ 1★]")
  player.press("2     g")
  expect player.sees("Could play: Air✓") and player.screen.count("★") == 1
}

test "someone in town can come to the gigs after their return" {
  var player = Player.new(App.new(3), "\r{up}\r")
  player.wait_until("09:42")
  player.press("n")
  expect player.sees("in Crow Jn until 11:03")
  player.press("g")
  expect player.times() == "09:45 10:00 10:15 10:30 10:45 11:00 11:15 11:30"

  var open = List<Text>()
  for time in player.times().words() {
    for _ in 0..player.column(time).size {
      if player.sees("Can come: Viv") { open.push(player.chosen()[..10].replace(" at ", "")) }
      player.press(up)
    }
  }

  expect open.join(" ") == "H11:15 G11:15 F11:15 E11:15 G11:30 F11:30 E11:30 D11:30"
}

test "the page opens and closes like the others, and looking changes nothing" {
  var player = opening()
  before = copy player.app
  player.press("g{right}{down}")
  player.press(each("g", " ", "\x1b", "mm"))
  expect player.app == before
}

test "nothing can be chosen if the last train has gone" {
  var player = Player.new(App.new(2), "\r" + "w".repeat(7))
  player.wait_until("16:00")
  player.press("g{right}{down}")
  expect player.times() == "16:15 16:30 16:45" and player.sees("You can't reach any of these")
  expect not player.sees("[")
  player.press("\r")
  expect player.sees("There's no gig to book.")
}

test "the arrows lead to just the gigs that can be reached, and the page marks the same ones" {
  set_time_limit(120s)
  day = u32(each(1, 2))
  var player = Player.new(App.of(day, everyone_met(day)), each(Text(""), "{up}www"))
  player.press("g")
  game = copy player.app.game
  for index, at in gig_times(game.now) {
    reachable = Carriage.all.filter(carriage => {
      plain_moves(game.timetable(), game.fiddler, game.now, Gig { carriage, at }) is not none
    })

    expect player.column(clock(at)) == reachable.map(each => each.letter()).join("")
    for carriage in Carriage.all {
      cell = player.screen.lines()[times_row + 1 + Int(carriage)].char_list()[10 + 9 * index]
      expect (cell != '·') == reachable.has(carriage)
    }
  }
}

test "booking names those who promise, takes no time, and is marked in the notebook" {
  var player = opening()
  player.press("{right}\r{right}\r")
  player.book("B", "09:30")
  expect player.app.page is :railway and player.time() == "08:59"
  expect player.sees("Ali and Ned promise to be in B at 09:30.")
  expect player.note_on("Ned").starts_with("◆") and player.note_on("Joy").starts_with("Joy")

  player.press("g")
  expect player.chosen() == "B at 09:30, at Midford"
  expect player.sees("Booked: B at 09:30, with Ali and Ned, who could play Air★.")

  player.press("g")
  player.book("F", "09:30")
  expect player.note_on("Ali").starts_with("◆") and player.note_on("Ned").starts_with("Ned")
}

test "a musician who is met after the booking hasn't promised" {
  var player = opening()
  player.book("B", "09:15")
  player.press("{right}\rg")
  expect player.sees("Can come: Ali (cello) and Ned (whistle)")
  expect player.sees("Booked: B at 09:15, with Ali, who")
}

test "a gig can't be booked or called off during a tune, and can be called off after it" {
  var player = opening()
  player.press("\r")
  player.book("F", "09:30")
  player.wait_until("09:23")
  player.press("2")
  expect player.sees("♫ The Heron's Air") and not player.sees("again")

  before = copy player.app
  for key in ["\r", "x"] {
    player.press("g{right}{key}")
    player.session.advance(5s)
    player.press("")
    expect player.sees("Not in the middle of a tune.")
    player.press("g")
    expect player.app == before
  }

  player.wait_until("09:28")
  expect player.sees("♪ 1/7")
  player.press("gx")
  expect player.sees("The gig is off") and player.sees("2h+ with you") and player.time() == "09:28"
  player.wait_until("09:30")
  expect player.sees("with you") and player.note_on("Ali") == "Ali cello Air Crow Jn 11:46 in C"
}

test "someone who promises from town still comes back when the notebook says" {
  var player = Player.new(App.new(3), "\r{up}\r")
  player.wait_until("09:42")
  player.book("H", "11:15")
  expect player.note_on("Viv").starts_with("◆")
  expect player.note_on("Viv").ends_with("in Crow Jn until 11:03")
  player.wait_until("11:03")
  expect player.note_on("Viv").ends_with("Saltby 12:06 at Crow Jn")
  player.wait_until("11:15")
  expect player.note_on("Viv").ends_with("in H")
}

test "a gig that nobody can come to is refused" {
  var player = Player.new(App.new(2), "\rg")
  expect player.column("09:00") == "CD"
  player.press("\r")
  expect player.sees("since nobody can come") and player.app.game.booking is none
  player.press("x")
  expect player.sees("There's no gig to call off.")
  player.press(up)
  expect not player.sees("no gig")
}

test "the last gig is at 16:45" {
  var player = opening()
  player.wait_until("16:44")
  player.press("g")
  expect player.times() == "16:45"
  player.press("g g{left}{right}{up}{down}\rx")
  expect player.sees("There are no more gigs today.") and player.time() == "16:45"
  expect player.app.game.booking is none
}

test "sixteen musicians fit on the page and in the notebook" {
  names = "Abe Ada Ali Ann Bao Bea Ben Cal Col Dev Dot Eli Eve Fay Fen Flo".words().list()
  band = List.filled_by(names.size, id => {
    Passenger {
      ..musician(:c, :sandmouth, 200, Instrument.all[id % 4], copy Tune.all[..]),
      name: names[id],
    }
  })

  var player = Player.new(App.of(1, staged(20, :c, band)))
  player.book("B", "10:00")
  expect player.sees("{names[..15].join(", ")} and Flo promise to be in B at 10:00.")
  player.press("n")
  expect player.screen.count("◆") == 17 and player.sees("has promised to be in B at 10:00.")

  player.press("1g\r")
  expect names.all(name => player.screen.count(name) == 2) and player.screen.count("Medley★") == 2
  expect player.sees("Not in the middle of a tune. ←→↑↓ choose") and player.sees("q quit")
}

// Presses w until it's that time or later, and returns the times at which it stopped.
fn Player.long_waits(edit self, time: Str) -> Text {
  var stops = List<Text>()
  while @time() < time {
    @press("w")
    stops.push(@time())
  }

  stops.join(" ")
}

test "the railway page leads to the gig, where the tune that was offered begins" {
  var player = opening()
  player.book("F", "09:30")
  expect player.sees("Ali promises") and player.note_on("Ali").starts_with("◆")
  expect player.sees("Gig: F at 09:30, Midford. Get off at Midford by 09:28.")
  expect player.long_waits("09:28") == "09:00 09:10 09:15 09:25 09:28"
  expect player.sees("Get off at Midford by 09:28, which is now.")

  player.press(down)
  expect player.sees("Board F by 09:29")
  while player.app.seat != 11 { player.press(left) }  // This is F's door.
  player.press(down)
  expect player.time() == "09:30" and player.app.game.fiddler == :carriage(:f)
  expect player.sees("Ali has come as promised, and is following you.")
  expect not player.screen.lower_ascii().contains("gig:")
    and player.note_on("Ali").starts_with("Ali")

  player.press("2")
  expect player.sees("♫ The Heron's Air") and not player.sees("again")
  player.wait_until("09:34")
  expect player.sees("♪ 0/7")
  player.press(" ")
  expect player.sees("♪ 1/7")
}

test "nothing stops the fiddler from missing the gig, and w stops at its minute on a platform" {
  var player = opening()
  player.book("B", "09:15")
  expect player.sees("Walk through to B by 09:14.")
  player.press(down)
  expect player.sees("Board C by 08:59.") and player.long_waits("09:15") == "08:59 09:15"
  expect player.sees("You missed the gig in B at 09:15.") and not player.sees("Gig:")
}

test "booking again drops the old gig, and keeps a musician out of town for the new one" {
  var player = opening()
  player.book("F", "09:30")
  player.book("C", "10:00")
  while player.time() < "10:00" {
    expect player.sees("Gig: C at 10:00, Eastwick. You need only stay here.")
    expect not player.sees("missed") and not player.note_on("Ali").contains("in Crow Jn")
    player.press(" ")
  }

  expect player.sees("Ali has come") and player.note_on("Ali").ends_with("in C")
  expect player.app.game.followers().map(id => player.app.game.passengers[id].name) == ["Ali"]

  var unbooked = opening()
  unbooked.wait_until("09:42")
  expect unbooked.note_on("Ali").contains("in Crow Jn")
}

test "a follower's time, the warnings and the goodbye all count the promise, and say so" {
  var player = opening()
  player.press("\r")
  expect player.sees("2h+ with you")
  player.book("F", "09:30")
  expect player.sees("31m with you")

  player.wait_until("09:14")
  player.press(down)
  expect player.sees("You and Ali would miss the gig from there. Press again to go anyway.")
  player.wait_until("09:24")
  player.press("2")
  expect player.sees("Ali can stay 4 minutes before leaving for the gig, and the Air takes 5.")
  expect player.long_waits("09:28") == "09:25 09:28"
  expect player.sees("Ali can't stay here any longer without missing the gig.")

  player.press(" ")
  expect player.sees("Ali: “I must go, to make the gig in F at 09:30.”")
  expect player.time() == "09:29" and player.sees("You can no longer make it.")
  player.press(" ")
  expect player.sees("You missed the gig") and player.note_on("Ali").ends_with("in F")
}

test "an invitation is accepted or refused in the gig's name" {
  var player = opening()
  player.book("F", "09:30")
  player.wait_until("09:27")
  player.press("\r")
  expect player.sees("“Lead on, as long as I can make the gig, and Crow Jn by 11:46.”")
  player.press("\r \r")
  expect player.sees("Ali: “Sorry, I can't stop. I'd miss the gig in F at 09:30.”")
}

test "the gig isn't blamed for a follower whose deadline alone would part them from the fiddler" {
  band = [("Ada", 61), ("Bea", 200)].map(((name, due)) => {
    Passenger { ..musician(:c, :eastwick, Minute(due)), name, is_following: true }
  })

  var player = Player.new(App.of(1, staged(34, :c, band)))
  player.book("C", "09:30")
  expect player.sees("Ada and Bea promise")
  player.press(down)
  expect player.sees("Ada would be late from there. You and Bea would miss the gig from there.")
  player.press(down)
  expect player.sees("Ada: “I must go, to make Eastwick by 09:56.”")
  expect player.sees("Bea: “I must go, to make the gig in C at 09:30.” You missed the gig")
}

test "a warning that names sixteen, and their goodbyes, can all be read above the way to the gig" {
  names = "Abe Ada Ali Ann Bao Bea Ben Cal Col Dev Dot Eli Eve Fay Fen Flo".words().list()
  band = names.map(name => Passenger { ..musician(:b, :sandmouth, 200), name, is_following: true })
  var player = Player.new(App.of(1, staged(34, :b, band)))
  player.book("B", "09:45")
  player.press(down)
  expect player.sees(
    "You, {names[..15].join(", ")} and Flo would miss the gig from there. Press again to go anyway."
  )
  player.press(down)
  expect names.all(name => player.sees("{name}: “I must go, to make the gig in B at 09:45.”"))
  expect player.time() == "09:30" and player.sees("Gig: B at 09:45, Crow Jn. You can no longer")
}

// Ali has then promised to be in F at 09:30, which is in the other train at Midford.
fn booking() -> Player {
  var player = opening()
  player.book("F", "09:30")
  player
}

fn Player.is_in(self, carriage: Carriage) -> Bool { @app.game.fiddler == :carriage(carriage) }

test "boarding by a door that would lose the gig takes a second press" {
  var player = booking()
  player.wait_until("09:28")
  player.press(down + down)
  expect player.time() == "09:29" and player.app.game.fiddler == :platform(:midford)
  expect player.sees("You would miss the gig from there. Press again to go anyway.")

  var heedless = copy player
  heedless.press(down)
  expect heedless.time() == "09:30" and heedless.is_in(:g) and heedless.sees("You missed the gig")

  player.press(left + left + down)
  expect player.is_in(:f) and player.sees("Ali has come as promised") and not player.sees("again")
}

test "a step that only makes the way to the gig longer has no warning" {
  var player = booking()
  player.wait_until("09:25")
  player.press(down + down)
  expect player.time() == "09:27" and player.is_in(:g) and not player.sees("again")
  expect player.sees("Walk through to F by 09:29.")
}

test "a gig that's already out of reach holds up no step" {
  var player = booking()
  player.wait_until("09:29")
  expect player.sees("You can no longer make it.")
  player.press(down)
  expect player.app.game.fiddler == :platform(:midford) and not player.sees("again")
}

test "one warning names the fiddler and a follower, and going anyway leaves the promise" {
  var player = booking()
  player.press("\r")
  player.wait_until("09:28")
  player.press(left + left)
  expect player.is_in(:c)
  expect player.sees("You and Ali would miss the gig from there. Press again to go anyway.")
  player.press(left)
  expect player.is_in(:b) and player.sees("Gig: F at 09:30, Midford. You can no longer make it.")
  player.wait_until("09:30")
  expect player.note_on("Ali").ends_with("in F")
}

test "the fiddler comes first in a list of those who would miss the gig" {
  var player = opening()
  player.press("\r{right}\r\r")
  player.book("B", "09:15")
  player.wait_until("09:14")
  player.press(down)
  expect player.sees("Ned would be late from there. You and Ali would miss the gig from there.")
  player.press(right.repeat(3))
  expect player.sees("You, Ali and Ned would miss the gig from there. Press again to go anyway.")
}

// The same, with Ned and Joy met afterward. Joy can play the Polka.
fn trio() -> Player {
  var player = booking()
  player.press("{right}\r{right}\r")
  player
}

// Returns the tunes' numbers that are lit above the list of people.
fn Player.lit(self) -> Text {
  roster.draw(@app, 2).runs()[0].filter(run => run.style.reverse).map(run => run.text).join(" ")
}

test "a tune that ends at the last minute for the gig is suggested, and begins at once" {
  var player = trio()
  player.wait_until("09:24")
  expect player.sees("Press 1 for the Polka.") and player.lit() == "1"
  player.press("1")
  player.wait_until("09:28")
  expect player.sees("♪ 1/7") and player.sees("Get off at Midford by 09:28, which is now.")
}

test "a tune that would lose the gig isn't suggested, takes a second press, and then counts" {
  var player = trio()
  player.wait_until("09:25")
  expect not player.sees("Press") and player.lit() == ""
  player.press("1")
  expect player.sees("The Polka would make you miss the gig. Press again to play anyway.")
  expect not player.app.is_playing()
  player.press("1")
  player.wait_until("09:29")
  expect player.sees("♪ 1/7 14 coins") and player.sees("You can no longer make it.")
}

test "one warning gives both a player who can't finish and the gig" {
  var player = trio()
  player.wait_until("09:25")
  player.press("2")
  expect player.sees(
    "Ali can stay 3 minutes before leaving for the gig, and the Air takes 5."
      + " The Air would make you miss the gig. Press again to play anyway."
  )
  player.press("2")
  expect player.sees("♫ The Heron's Air")
}

test "in the gig's carriage, a tune takes a second press if it would run past the gig's minute" {
  var player = opening()
  player.book("C", "09:30")
  player.wait_until("09:25")
  var prompt = copy player
  expect prompt.sees("Press 2 for the Air.")
  prompt.press("2")
  expect prompt.sees("♫ The Heron's Air")

  player.wait_until("09:26")
  expect not player.sees("Press") and player.lit() == ""
  player.press("2")
  expect player.sees("The Air would still be playing at the gig. Press again to play anyway.")
  player.press("2")
  player.wait_until("09:30")
  expect player.sees("Ali has come as promised") and player.sees("♪ 0/7")
  player.wait_until("09:31")
  expect player.sees("♪ 1/7")
}

test "a gig that's already out of reach holds up no tune" {
  ada = Passenger { ..musician(:c, :eastwick, 61, :guitar, [:polka]), is_met: false }
  var player = Player.new(App.of(1, staged(33, :c, [ada, musician(:f, :saltby, 200)])))
  player.book("F", "09:30")
  player.press("{left}\r")
  expect player.sees("You can no longer make it.") and player.sees("Press 1 for the Polka.")
  player.press("1")
  expect player.app.is_playing()
}

test "a step is warned about again if the tune has played on until it would lose the gig" {
  var player = trio()
  player.wait_until("09:25")
  player.press("11")
  player.wait_until("09:27")
  player.press(left.repeat(5))
  expect player.sees("Walking out would end the tune. Press again to go anyway.")
  player.session.advance(450ms)
  player.press("")
  expect player.time() == "09:28" and player.sees("Walking out would end the tune.")
  expect not player.sees("Press again")
  player.press(left)
  expect player.is_in(:c)
  expect player.sees(
    "Walking out would end the tune. You would miss the gig from there. Press again to go anyway."
  )
  player.press(left)
  expect player.is_in(:b)
}
