// The notebook and the tune book.
import random
import ./app { App }
import ./game { everyone_met }
import ./testing/samples { polka_app, screen_after }
import ./testing/window { Window, up, words_of }
import ./timetable { Minute }
import ./travel { Whereabouts }
import ./walking { all_spots }

test "the notebook has only the musicians who have been met" {
  expect screen_after("n").contains("Musicians you meet will keep in touch here.")

  var window = Window.new(polka_app(16, 31), "n")
  row = window.screen.lines()[3]
  expect row.words().list() == ["Ada", "guitar", "Polka", "Midford", "09:26", "in", "C"]

  window.press("nwwwn")
  expect window.screen.contains("in Midford for the day")
}

// Meets the musician by the door, waits until `time` and opens the notebook. Returns their row,
// without the instrument and the tunes.
fn notebook_row(day: u32, time: Str) -> Text {
  var window = Window.new(App.new(day), "\r{up}\r")
  window.wait_until(time)
  window.press("n")
  row = window.screen.lines()[3]
  "{row.words().list()[0]}: {words_of(row[roster.journey_column..])}"
}

test "a musician whose next journey can't be made today is in town for the day" {
  (day, time, row) = each(
    (10, "15:27", "Dot: in Midford for the day"),
    (10, "16:47", "Dot: in Midford for the day"),
    (10, "16:48", "Dot: in Midford for the day"),
    (10, "16:59", "Dot: in Midford for the day"),
    (25, "14:57", "Ann: in Saltby for the day"),
    (16, "16:42", "Raj: in Alder Jn for the day"),
    (3, "15:57", "Viv: in Highfell for the day"),
    (2, "15:57", "Ali: in Highfell for the day"),
  )
  expect notebook_row(u32(day), time) == row
}

test "a musician is back when the notebook says, even for the last train" {
  (day, time, row) = each(
    (16, "14:42", "Raj: in Crow Jn until 16:03"),
    (16, "16:03", "Raj: Alder Jn 17:00 at Crow Jn"),
    (50, "15:42", "Pip: in Alder Jn until 16:08"),
    (50, "16:08", "Pip: Crow Jn 17:00 at Alder Jn"),
    (3, "09:42", "Viv: in Crow Jn until 11:03"),
    (3, "11:03", "Viv: Saltby 12:06 at Crow Jn"),
  )
  expect notebook_row(u32(day), time) == row
}

// What the notebook said of a musician at one minute, and where they really were.
data Entry { said: Text, whereabouts: Whereabouts }

fn entry(page: Str, musician: Passenger) -> Entry {
  row = page.lines().first_where(line => line.starts_with("  {musician.name} "))
    else panic("every musician has a row")
  Entry { said: row[roster.journey_column..].trim(), whereabouts: musician.travel.whereabouts }
}

// Wanders all day, leading off anyone who will come. Returns each musician's entry for each minute.
fn diaries(day: u32, edit rng: random.Rng) -> Map<Text, List<Entry>> {
  var game = everyone_met(day), by_name = Map<Text, List<Entry>>()
  loop {
    var frame = Frame.new((80, 24))
    draw_musicians(edit frame, game)
    page = frame.text()
    for each in game.passengers {
      if each.instrument is not none {
        by_name.get_or_insert(each.name, []).push(entry(page, each))
      }
    }

    if game.is_over() { return by_name }
    for id in game.people_at(game.fiddler) {
      game.invite(id) catch _ {}
    }

    spots = all_spots.filter(spot => game.can_go_to(spot))
    game.pass_minute(spots[rng.below(spots.size)])
  }
}

test "at every minute in town, a musician's row says what then happens" (day: u32, walk: u8) {
  var rng = random.new(walk)
  for _, diary in diaries(day, edit rng) {
    // Going backward, this is the next minute that they were seen on the railway.
    var seen: Minute? = none
    for now, entry in reverse diary {
      match entry.whereabouts {
        :traveling(_, _) => seen = Minute(now)
        :in_town(town) => if seen is some(back) {
          expect entry.said == "in {town.title} until {clock(back)}"
          expect diary[back].whereabouts is :traveling(spot, _) and spot == :platform(town)
        } else {
          expect entry.said == "in {town.title} for the day"
        }
      }
    }
  }
}

test "the tune book shows who could play each part, and a tune can be started from it" {
  var window = Window.new(polka_app(16, 31), "t")
  lines = window.screen.lines().map(line => Text(line.trim()))
  expect lines[3..7]
    == ["1  The Platform Polka  4 minutes", "Ada", "2  The Heron's Air  5 minutes", "???"]

  window.press("1")
  expect window.screen.contains("♫ The Platform Polka")
}
