// The pages for planning a band: the musicians that the fiddler has met, and the tunes.
import extra/tui { Frame, Run, Style }
import ./game { Game }
import ./music { Instrument, Tune, tunes_for_medley }
import ./news
import ./palette { bold, faint, plain }
import ./passenger { Passenger }
import ./roster
import ./score
import ./timetable { clock }

// Returns the players of an instrument whom the fiddler has met.
fn contacts(game: Game, instrument: Instrument) -> List<Size> {
  var found = List<Size>()
  for id, passenger in game.passengers {
    if passenger.is_met and passenger.instrument == instrument { found.push(id) }
  }

  found
}

pub fn draw_musicians(edit frame: Frame, game: Game) {
  musicians = Instrument.all.flat_map(instrument => contacts(game, instrument))
  if musicians.is_empty() {
    return frame.put(2, 2, "Musicians you meet will keep in touch here. Look for the ♪.", plain)
  }

  frame.put(2, 2, "Musicians", faint)
  roster.draw_tune_keys(edit frame, 2, game)
  frame.put(roster.journey_column, 2, "Going to  by    Now", faint)
  for index, id in musicians {
    musician = game.passengers[id]
    roster.draw_known(edit frame, 3 + index, musician)
    draw_whereabouts(edit frame, 3 + index, game, musician)
    if game.promise_of(id) is not none { frame.put(0, 3 + index, "◆", palette.highlight) }
  }

  if game.booking?.offer.gig is some(gig) {
    frame.put(0, 4 + musicians.size, "◆ has promised to be in {news.gig_name(gig)}.", faint)
  }
}

fn draw_whereabouts(edit frame: Frame, row: Int, game: Game, musician: Passenger) {
  style = if musician.is_at(game.fiddler) { palette.highlight } else { plain }
  match musician.travel.whereabouts {
    :traveling(:carriage(carriage), _) =>
      frame.put(roster.last_column, row, "in {carriage.letter()}", style)
    :traveling(:platform(station), _) =>
      frame.put(roster.last_column, row, "at {station.title}", style)
    :in_town(town) => {
      back = musician.travel.back_at(game.planner, game.now)
      until = if back is some(at) { "until {clock(at)}" } else { "for the day" }
      frame.put(roster.journey_column, row, "in {town.title} {until}", faint)
    }
  }
}

fn part_column(instrument: Instrument) -> Int { 5 + 19 * Int(instrument) }

pub fn draw_tunes(edit frame: Frame, game: Game) {
  for instrument in Instrument.all {
    frame.put(part_column(instrument), 2, instrument.name, palette.instrument_style(instrument))
  }

  for index, tune in Tune.all {
    row = 3 + 2 * index
    mark = if score.has_played(game.set_list, tune) { "  ✓" } else { "" }
    frame.put_row(2, row, [
      Run { text: "{tune.key()}  {tune.title}", style: bold },
      Run { text: "  {tune.minutes} minutes", style: faint },
      Run { text: mark, style: palette.highlight },
    ])
    for part in tune.parts() {
      frame.put_row(part_column(part), row + 1, candidates(game, tune, part))
    }
  }

  frame.put(2, 18, "Under each tune are its parts, and who you know that can play them.", faint)
  frame.put(2, 19, "A name is lit if they're here, and ??? means that you know nobody yet.", faint)
  frame.put(2, 20, "Any musician who knows {tunes_for_medley} tunes can play the Medley.", faint)
}

fn candidates(game: Game, tune: Tune, part: Instrument) -> List<Run> {
  style = palette.instrument_style(part)
  able = contacts(game, part).map(id => game.passengers[id]).filter(each => each.knows(tune))
  if able.is_empty() { return [Run { text: "???", style }] }
  able.flat_map(each => {
    [
      Run { text: each.name, style: Style { ..style, reverse: each.is_at(game.fiddler) } },
      Run { text: " " },
    ]
  })
}
