import random
import ./game { everyone_met }
import ./timetable { Minute }
import ./travel { Whereabouts }
import ./walking { all_spots }

// What the notebook said of a musician at one minute, and where they really were.
data Entry { said: Text, whereabouts: Whereabouts }

fn entry(page: Str, musician: Passenger) -> Entry {
  row = page.lines().first_where(line => line.starts_with("  {musician.name} "))
    else panic("every musician has a row")
  Entry { said: row[roster.journey_column..].trim(), whereabouts: musician.travel.whereabouts }
}

// Wanders all day, leading off anyone who will come. Returns each musician's entry for each minute.
fn diaries(day: u32, edit rng: random.Rng) -> Map<Text, List<Entry>> {
  var game = everyone_met(day), by_name = Map<Text, List<Entry>>()
  loop {
    var frame = Frame.new((80, 24))
    draw_musicians(edit frame, game)
    page = frame.text()
    for each in game.passengers {
      if each.instrument is not none {
        by_name.get_or_insert(each.name, []).push(entry(page, each))
      }
    }

    if game.is_over() { return by_name }
    for id in game.people_at(game.fiddler) {
      game.invite(id) catch _ {}
    }

    spots = all_spots.filter(spot => game.can_go_to(spot))
    game.pass_minute(spots[rng.below(spots.size)])
  }
}

test "at every minute in town, a musician's row says what then happens" (day: u32, walk: u8) {
  var rng = random.new(walk)
  for _, diary in diaries(day, edit rng) {
    // Going backward, this is the next minute that they were seen on the railway.
    var seen: Minute? = none
    for now, entry in reverse diary {
      match entry.whereabouts {
        :traveling(_, _) => seen = Minute(now)
        :in_town(town) => if seen is some(back) {
          expect entry.said == "in {town.title} until {clock(back)}"
          expect diary[back].whereabouts is :traveling(spot, _) and spot == :platform(town)
        } else {
          expect entry.said == "in {town.title} for the day"
        }
      }
    }
  }
}
