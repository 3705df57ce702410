// Choosing, booking and calling off a gig on its page.
import ./app { App }
import ./game { everyone_met, staged }
import ./gig { plain_moves }
import ./music { Instrument }
import ./passenger { Passenger }
import ./testing/samples { band_names, musician, opening, trio }
import ./testing/window { Window, down, escape, left, right, up }

fn Window.times(self) -> Text { @screen.lines()[times_row].words().list()[1..].join(" ") }

test "the page shows who can come to each gig, and what they could play" {
  var window = trio()
  window.press("g")
  expect window.times() == "09:00 09:15 09:30 09:45 10:00 10:15 10:30 10:45"
  expect window.gig_column("09:00") == "CD" and window.gig_column("09:15") == "ABCD"

  window.choose_gig("B", "09:15")
  expect window.shows(
    "B at 09:15, at Alder Jn Can come: Joy (guitar), Ali (cello) and Ned (whistle) Could play: Polka★ and Air★"
  )
  window.choose_gig("B", "09:30")
  expect window.shows(
    "B at 09:30, at Midford Can come: Ali (cello) and Ned (whistle) Could play: Air★"
  )
  window.choose_gig("F", "09:30")
  expect window.shows("F at 09:30, at Midford Can come: Ali (cello) Could play: Air★")
  expect window.screen.lines()[times_row + 6].contains("[ 1★]") and window.time() == "08:59"
}

test "before anyone has been met, the page opens on the earliest gig, and offers nothing" {
  window = Window.new(App.new(2), "\rg")
  expect window.chosen_gig() == "C at 09:00, at Saltby"
  expect window.shows("Can come: nobody in your notebook Could play: nothing")
}

test "a gig only has a star while it offers a tune that hasn't been played" {
  var window = opening()
  window.press("g")
  expect window.shows("[ 1★]")
  window.press("2     g")
  expect window.shows("Could play: Air✓") and window.screen.count("★") == 1
}

test "someone in town can come to the gigs after their return" {
  var window = Window.new(App.new(3), "\r{up}\r")
  window.wait_until("09:42")
  window.press("n")
  expect window.shows("in Crow Jn until 11:03")
  window.press("g")
  expect window.times() == "09:45 10:00 10:15 10:30 10:45 11:00 11:15 11:30"

  var open = List<Text>()
  for time in window.times().words() {
    for _ in 0..window.gig_column(time).size {
      if window.shows("Can come: Viv") { open.push(window.chosen_gig()[..10].replace(" at ", "")) }
      window.press(up)
    }
  }

  expect open.join(" ") == "H11:15 G11:15 F11:15 E11:15 G11:30 F11:30 E11:30 D11:30"
}

test "the page opens and closes like the others, and looking changes nothing" {
  var window = opening()
  before = copy window.app
  window.press("g{right}{down}")
  window.press(each("g", " ", escape, "mm"))
  expect window.app == before
}

test "nothing can be chosen if the last train has gone" {
  var window = Window.new(App.new(2), "\r" + "w".repeat(7))
  window.wait_until("16:00")
  window.press("g{right}{down}")
  expect window.times() == "16:15 16:30 16:45" and window.shows("You can't reach any of these")
  expect not window.shows("[")
  window.press("\r")
  expect window.shows("There's no gig to book.")
}

test "the arrows lead to just the gigs that can be reached, and the page marks the same ones" {
  set_time_limit(120s)
  day = u32(each(1, 2))
  var window = Window.new(App.of(day, everyone_met(day)), each(Text(""), "{up}www"))
  window.press("g")
  game = copy window.app.game
  for index, at in gig_times(game.now) {
    reachable = Carriage.all.filter(carriage => {
      plain_moves(game.timetable(), game.fiddler, game.now, Gig { carriage, at }) is not none
    })

    expect window.gig_column(clock(at)) == reachable.map(each => each.letter()).join("")
    for carriage in Carriage.all {
      cell = window.screen.lines()[times_row + 1 + Int(carriage)].char_list()[10 + 9 * index]
      expect (cell != '·') == reachable.has(carriage)
    }
  }
}

test "booking names those who promise, takes no time, and is marked in the notebook" {
  var window = trio()
  window.book("B", "09:30")
  expect window.app.page is :railway and window.time() == "08:59"
  expect window.shows("Ali and Ned promise to be in B at 09:30.")
  expect window.note_on("Ned").starts_with("◆") and window.note_on("Joy").starts_with("Joy")

  window.press("g")
  expect window.chosen_gig() == "B at 09:30, at Midford"
  expect window.shows("Booked: B at 09:30, with Ali and Ned, who could play Air★.")

  window.press("g")
  window.book("F", "09:30")
  expect window.note_on("Ali").starts_with("◆") and window.note_on("Ned").starts_with("Ned")
}

test "a musician who is met after the booking hasn't promised" {
  var window = opening()
  window.book("B", "09:15")
  window.press("{right}\rg")
  expect window.shows("Can come: Ali (cello) and Ned (whistle)")
  expect window.shows("Booked: B at 09:15, with Ali, who")
}

test "a gig can't be booked or called off during a tune, and can be called off after it" {
  var window = opening()
  window.press("\r")
  window.book("F", "09:30")
  window.wait_until("09:23")
  window.press("2")
  expect window.shows("♫ The Heron's Air") and not window.shows("again")

  before = copy window.app
  for key in ["\r", "x"] {
    window.press("g{right}{key}")
    window.idle(5s)
    expect window.shows("Not in the middle of a tune.")
    window.press("g")
    expect window.app == before
  }

  window.wait_until("09:28")
  expect window.shows("♪ 1/7")
  window.press("gx")
  expect window.shows("The gig is off")
    and window.shows("2h+ with you")
    and window.time() == "09:28"
  window.wait_until("09:30")
  expect window.shows("with you") and window.note_on("Ali") == "Ali cello Air Crow Jn 11:46 in C"
}

test "a gig that nobody can come to is refused" {
  var window = Window.new(App.new(2), "\rg")
  expect window.gig_column("09:00") == "CD"
  window.press("\r")
  expect window.shows("since nobody can come") and window.app.game.booking is none
  window.press("x")
  expect window.shows("There's no gig to call off.")
  window.press(up)
  expect not window.shows("no gig")
}

test "the last gig is at 16:45" {
  var window = opening()
  window.wait_until("16:44")
  window.press("g")
  expect window.times() == "16:45"
  window.press("g g{left}{right}{up}{down}\rx")
  expect window.shows("There are no more gigs today.") and window.time() == "16:45"
  expect window.app.game.booking is none
}

test "sixteen musicians fit on the page and in the notebook" {
  band = List.filled_by(band_names.size, id => {
    Passenger {
      ..musician(:c, :sandmouth, 200, Instrument.all[id % 4], copy Tune.all[..]),
      name: band_names[id],
    }
  })

  var window = Window.new(App.of(1, staged(20, :c, band)))
  window.book("B", "10:00")
  expect window.shows("{band_names[..15].join(", ")} and Flo promise to be in B at 10:00.")
  window.press("n")
  expect window.screen.count("◆") == 17 and window.shows("has promised to be in B at 10:00.")

  window.press("1g\r")
  expect band_names.all(name => window.screen.count(name) == 2)
    and window.screen.count("Medley★") == 2
  expect window.shows("Not in the middle of a tune. ←→↑↓ choose") and window.shows("q quit")
}
