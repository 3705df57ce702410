// The list of the people around the fiddler, and what's known about them.
import extra/tui { Frame, Style }
import ./app { App }
import ./game { Game }
import ./music { Tune }
import ./palette { bold, faint, plain }
import ./passenger { Passenger }
import ./scene
import ./score
import ./timetable { clock }

const tunes_column = 14
pub const journey_column = 52
pub const last_column = 68

// Draws a heading and as many people as fit, scrolled so that the nearest one shows.
pub fn draw(app: App, rows: Size) -> Frame {
  var frame = Frame.new((scene.width, rows))
  people = app.seating.taken(app.game.fiddler)
  if people.is_empty() {
    frame.put(2, 0, "There's nobody here.", faint)
    return frame
  }

  frame.put(2, 0, "{people.size} here", faint)
  draw_tune_keys(edit frame, 0, app.game)
  frame.put(journey_column, 0, "Going to  by", faint)
  frame.put(last_column, 0, "Can stay", faint)

  room = rows - 1
  nearest = people.count(((seat, _)) => seat < app.seat)
  first = max(0, min(nearest - room / 2, people.size - room))
  for index, (seat, id) in people[first..].first_items(room) {
    if seat == app.seat { frame.put(0, index + 1, "▸", Style { color: palette.gold }) }
    draw_row(edit frame, index + 1, app.game, id)
  }

  frame
}

// Heads each tune's column with its key, which lights up when the tune can be played here.
pub fn draw_tune_keys(edit frame: Frame, row: Int, game: Game) {
  for tune in Tune.all {
    mark = if score.has_played(game.set_list, tune) { "✓" } else { "" }
    style = if game.is_ready(tune) { Style { color: palette.gold, reverse: true } } else { faint }
    frame.put(tune_column(tune), row, "{tune.key()}{mark}", style)
  }
}

fn tune_column(tune: Tune) -> Int {
  tunes_column + Tune.all[..Int(tune)].sum(earlier => earlier.short_title.size + 1)
}

fn draw_row(edit frame: Frame, row: Int, game: Game, id: Size) {
  passenger = game.passengers[id]
  if not passenger.is_met {
    if passenger.instrument is some(instrument) {
      style = palette.instrument_style(instrument)
      return frame.put(2, row, "Someone with a {instrument.name}", style)
    }

    return frame.put(2, row, "A passenger", plain)
  }

  draw_known(edit frame, row, passenger)
  spare = game.spare(id)
  status = if passenger.is_following { "{duration(spare)} with you" } else { duration(spare) }
  frame.put(last_column, row, status, if spare < 5 { palette.warning } else { plain })
}

// Draws what a passenger has told the fiddler. Each tune has a column, so shared ones line up.
pub fn draw_known(edit frame: Frame, row: Int, passenger: Passenger) {
  frame.put(2, row, passenger.name, bold)
  var style = faint
  if passenger.instrument is some(instrument) {
    style = palette.instrument_style(instrument)
    frame.put(6, row, instrument.name, style)
  }

  for tune in Tune.all {
    if passenger.knows(tune) { frame.put(tune_column(tune), row, tune.short_title, style) }
  }

  if passenger.travel.whereabouts is :traveling(_, journey) {
    frame.put(journey_column, row, "{journey.to.title.pad_end(9)} {clock(journey.due)}", plain)
  }
}

fn duration(minutes: Int) -> Text {
  if minutes < 100 { "{minutes}m" } else { "{minutes / 60}h+" }
}

// Hours are rounded down, so that the list never promises too much.
test duration {
  0   => "0m"
  99  => "99m"
  100 => "1h+"
  119 => "1h+"
  120 => "2h+"
}
