// Draws the fiddler's surroundings from above: two tracks, with a platform or fields between them.
import extra/tui { Color, Frame, Style }
import ./app { App }
import ./music { Tune }
import ./palette
import ./passenger { Passenger }
import ./seating { carriage_seats, seat_count }
import ./timetable { Carriage, Track, Working, is_standing }
import ./walking { Spot }

pub const width = 80
pub const height = 13

const slot_width = 20
const platform_row = 5

const grass = Color.rgb(18, 42, 24)
const paving = Color.numbered(239)
const floor = Color.numbered(234)

// A carriage is five rows high, and this is the row of its aisle.
table aisle_row(track: Track) -> Int {
  :upper => 2
  :lower => 10
}

// `beat` counts up in real time. It only animates the picture, and has no effect on the game.
pub fn draw(app: App, beat: Int) -> Frame {
  var frame = Frame.new((width, height))
  game = app.game
  station = game.fiddler.station(game.timetable(), game.now)
  draw_country(edit frame, country_offset(app, beat))
  if station is some(here) {
    draw_platform(edit frame)
    draw_people(edit frame, app, :platform(here), 0, platform_row + 1, paving)
  }

  from_the_west =
    visible_carriages(app).sorted_by(each => game.timetable().working(each, game.now).slot)
  for carriage in from_the_west { draw_carriage(edit frame, app, carriage) }
  if game.performance is some(tune) {
    draw_notes(edit frame, game.timetable().working(tune.carriage, game.now), tune.tune, beat)
  }

  frame
}

fn visible_carriages(app: App) -> List<Carriage> {
  (timetable, now) = (app.game.timetable(), app.game.now)
  if app.game.fiddler is :carriage(own) and not is_standing(now) {
    return timetable.train(own, now)
  }

  here = app.game.fiddler.station(timetable, now)
  Carriage.all.filter(each => Spot.carriage(each).station(timetable, now) == here)
}

fn country_offset(app: App, beat: Int) -> Int {
  game = app.game
  if game.fiddler.station(game.timetable(), game.now) is some(station) { return Int(station) * 997 }
  :carriage(own) = game.fiddler else panic("a platform is always at a station")
  if game.timetable().working(own, game.now).is_eastbound() { beat } else { -beat }
}

table scenery(roll: Int) -> (Str, u8) {
  0..=2  => ("♣", 34)
  3      => ("♠", 28)
  4..=8  => ("\"", 64)
  9..=11 => (",", 64)
  12     => ("*", 186)
  else   => (" ", 0)
}

fn draw_country(edit frame: Frame, offset: Int) {
  for row in 0..height {
    for column in 0..width {
      (glyph, color) = if row == aisle_row(:upper) or row == aisle_row(:lower) {
        (if (column + offset).floor_mod(4) == 0 { "╪" } else { "═" }, u8(243))
      } else {
        scenery(scatter(column + offset, row) % 150)
      }

      frame.put(column, row, glyph, Style { color: :numbered(color), background: grass })
    }
  }
}

// Returns a number that looks random, but is always the same for one place.
fn scatter(x: Int, y: Int) -> Int {
  mixed = u32.wrap(x) *% 2654435761 +% u32.wrap(y) *% 40503
  Int(((mixed ^ (mixed >> 15)) *% 2246822519) >> 13)
}

fn draw_platform(edit frame: Frame) {
  edge = Style { color: :numbered(178), background: grass }
  frame.put(0, platform_row - 1, "▁".repeat(width), edge)
  frame.put(0, platform_row + 3, "▔".repeat(width), edge)
  for row in platform_row..platform_row + 3 {
    frame.put(0, row, " ".repeat(width), Style { background: paving })
  }
}

fn draw_carriage(edit frame: Frame, app: App, carriage: Carriage) {
  (timetable, now) = (app.game.timetable(), app.game.now)
  working = timetable.working(carriage, now)
  (left, aisle) = (working.slot * slot_width, aisle_row(working.track))
  is_own = app.game.fiddler == :carriage(carriage)
  wall = Style { color: :numbered(if is_own { 230 } else { 137 }), background: floor }
  draw_body(edit frame, left, aisle, wall)

  train = timetable.train(carriage, now)
  if train.first() != carriage { draw_gangway(edit frame, left, aisle, wall) }
  if working.is_eastbound() and train.last() == carriage { frame.put(left + 18, aisle, "▶", wall) }
  if not working.is_eastbound() and train.first() == carriage { frame.put(left, aisle, "◀", wall) }

  // The door faces the platform, and the sign is on the other side.
  door_side = if working.track is :upper { 2 } else { -2 }
  if is_standing(now) { frame.put(left + 6, aisle + door_side, "┤   ├", wall) }
  bound_for = timetable.bound_for(carriage, now)?.title else "the depot"
  sign = " {carriage.letter()} to {bound_for} "
  frame.put(left + 1, aisle - door_side, sign, Style { ..wall, bold: is_own })

  for seat in 0..carriage_seats {
    frame.put(left + seat_column(seat), seat_row(seat, aisle), "░░░", Style {
      ..wall,
      color: :numbered(95),
    })
  }

  draw_people(edit frame, app, :carriage(carriage), left, aisle, floor)
  standing = app.seating.taken(:carriage(carriage)).count(((seat, _)) => seat >= carriage_seats)
  if standing > 0 { frame.put(left + 13, aisle + door_side, "+{standing}", wall) }
}

// Notes in the colors of the band drift out of the carriage, toward the middle of the picture.
fn draw_notes(edit frame: Frame, working: Working, tune: Tune, beat: Int) {
  (parts, away) = (tune.parts(), if working.track is :upper { 1 } else { -1 })
  for note in 0..4 + 3 * parts.size {
    (round, age) = ((beat + note * 5) / 9, (beat + note * 5) % 9)
    column = working.slot * slot_width + scatter(round, note) % 17 + age % 2
    row = aisle_row(working.track) + away * (2 + age / 3)
    color = if parts.get(note % (parts.size + 1)) is some(part) {
      palette.instrument_color(part)
    } else {
      palette.gold
    }

    frame.put(column, row, if note % 2 == 0 { "♪" } else { "♫" }, Style {
      color,
      background: floor,
      bold: true,
    })
  }
}

fn draw_body(edit frame: Frame, left: Int, aisle: Int, wall: Style) {
  frame.put(left, aisle - 2, "╭{"─".repeat(17)}╮", wall)
  for row in aisle - 1..=aisle + 1 { frame.put(left, row, "│{" ".repeat(17)}│", wall) }
  frame.put(left, aisle + 2, "╰{"─".repeat(17)}╯", wall)
}

// Joins the carriage at `left` to the one on its west, which has already been drawn.
fn draw_gangway(edit frame: Frame, left: Int, aisle: Int, wall: Style) {
  for row, line in ["╰─╯", "   ", "╭─╮"] { frame.put(left - 2, aisle - 1 + row, line, wall) }
}

fn seat_column(seat: Int) -> Int {
  seat / carriage_seats * slot_width + 1 + seat % carriage_seats * 2
}

fn seat_row(seat: Int, aisle: Int) -> Int {
  if seat % 2 == 0 { aisle - 1 } else { aisle + 1 }
}

fn draw_people(edit frame: Frame, app: App, spot: Spot, left: Int, aisle: Int, background: Color) {
  seats = seat_count(spot)
  for (seat, id) in app.seating.taken(spot).filter(((seat, _)) => seat < seats) {
    (figure, style) = figure_of(app.game.passengers[id])
    frame.put(left + seat_column(seat), seat_row(seat, aisle), figure, Style {
      ..style,
      background,
    })
  }

  if app.game.fiddler == spot {
    column = left + seat_column(min(app.seat, seats - 1)) + 1
    frame.put(column, aisle, "@", Style { color: palette.gold, background, bold: true })
  }
}

fn figure_of(passenger: Passenger) -> (Text, Style) {
  (stranger, style) = match passenger.instrument {
    some(instrument) => (
      "(♪)",
      Style {
        color: palette.instrument_color(instrument),
        bold: true,
        reverse: passenger.is_following,
      },
    )
    none => ("(o)", Style { color: :numbered(250) })
  }

  (if passenger.is_met { passenger.name } else { stranger }, style)
}
