// The page that shows the line, where the trains are, and where each carriage goes next.
import extra/tui { Frame, Style }
import ./game { Game }
import ./palette { bold, faint, plain }
import ./timetable {
  Carriage, Station, clock, closing, is_standing, leg_minutes, leg_start, standing_minutes,
}

const spacing = 17
const main_row = 5
const table_row = 10
const stops_shown = 7

fn x_of(station: Station) -> Int { 5 + station.column * spacing }

table y_of(station: Station) -> Int {
  :highfell or :eastwick => main_row - 2
  :saltby or :sandmouth  => main_row + 2
  else                   => main_row
}

pub fn draw(edit frame: Frame, game: Game) {
  draw_line(edit frame, game)
  for carriage in Carriage.all {
    if game.timetable().train(carriage, game.now)[0] == carriage {
      draw_train(edit frame, game, carriage)
    }
  }

  draw_stops(edit frame, game)
}

fn draw_line(edit frame: Frame, game: Game) {
  (branch, gap) = ("─".repeat(spacing), " ".repeat(2 * spacing - 1))
  frame.put(x_of(:highfell), main_row - 2, "{branch}╮{gap}╭{branch}", faint)
  frame.put(x_of(:saltby), main_row + 2, "{branch}╯{gap}╰{branch}", faint)
  for row in [main_row - 1, main_row + 1] { frame.put(x_of(:alder), row, "│{gap}│", faint) }
  frame.put(x_of(:alder), main_row, branch.repeat(2), faint)

  for station in Station.all {
    (x, y, size) = (x_of(station), y_of(station), station.title.size)
    style = if game.fiddler == :platform(station) { palette.highlight } else { bold }
    frame.put(x, y, "●", style)
    match station {
      :alder => frame.put(x - size - 6, y, station.title, style)
      :crow => frame.put(x + 7, y, station.title, style)
      else => frame.put(x - size / 2, y - 1, station.title, style)
    }
  }
}

fn draw_train(edit frame: Frame, game: Game, first: Carriage) {
  working = game.timetable().working(first, game.now)
  train = game.timetable().train(first, game.now)
  running_minutes = max(0, game.now % leg_minutes - standing_minutes + 1)
  left = if working.is_eastbound() {
    x_of(working.from) + 1 + running_minutes
  } else {
    x_of(working.from) - train.size - running_minutes
  }

  row = y_of(if working.to.is_terminus { working.to } else { working.from })
  for index, carriage in train {
    style = if game.fiddler == :carriage(carriage) { palette.highlight } else { plain }
    frame.put(left + index, row, carriage.letter(), Style { ..style, reverse: true })
  }

  if working.is_eastbound() {
    frame.put(left + train.size, row, "▶", plain)
  } else {
    frame.put(left - 1, row, "◀", plain)
  }
}

fn draw_stops(edit frame: Frame, game: Game) {
  frame.put(0, table_row, "Arrives", faint)
  frame.put(0, table_row + 1, "Leaves", faint)
  for carriage in Carriage.all {
    frame.put(3, table_row + 2 + Int(carriage), carriage.letter(), bold)
  }

  for stop in 0..stops_shown {
    start = leg_start(game.now) + (stop + if is_standing(game.now) { 0 } else { 1 }) * leg_minutes
    if start >= closing { break }

    column = 9 + stop * 10
    frame.put(column, table_row, clock(start), bold)
    if start + standing_minutes < closing {
      frame.put(column, table_row + 1, clock(start + standing_minutes), faint)
    }

    for carriage in Carriage.all {
      style = if game.fiddler == :carriage(carriage) { palette.highlight } else { plain }
      station = game.timetable().working(carriage, start).from
      frame.put(column, table_row + 2 + Int(carriage), station.title, style)
    }
  }
}
