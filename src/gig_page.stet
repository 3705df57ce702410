// The page for choosing a gig. It has a row for each carriage, and a column for each time.
import extra/tui { Frame, Run, Style }
import ./booking { Offer }
import ./game { Game, GigRefusal }
import ./gig { Gig, gig_times }
import ./music { Tune }
import ./news
import ./palette { bold, faint, highlight, plain }
import ./score
import ./timetable { Carriage, Minute, clock }

pub type Arrow = left | right | up | down

// Returns the gigs at this time that the fiddler could reach.
fn within_reach(game: Game, at: Minute) -> List<Gig> {
  Carriage.all.map(carriage => Gig { carriage, at }).filter(gig => game.offer(gig) is not none)
}

// Returns the booked gig, or else the earliest, in the fiddler's own carriage if there is one.
pub fn first_choice(game: Game) -> Gig? {
  if game.booking?.offer.gig is some(booked) and game.offer(booked) is not none { return booked }
  for at in gig_times(game.now) {
    if within_reach(game, at).min_by(gig => gig.spot() != game.fiddler) is some(gig) { return gig }
  }

  none
}

// Returns the nearest gig in that direction that the fiddler could reach.
pub fn next_choice(game: Game, chosen: Gig, arrow: Arrow) -> Gig? {
  (times, row) = (gig_times(game.now), Int(chosen.carriage))
  candidates = match arrow {
    :left => within_reach(game, try times.last_where(at => at < chosen.at))
    :right => within_reach(game, try times.first_where(at => at > chosen.at))
    :up => within_reach(game, chosen.at).filter(gig => Int(gig.carriage) < row)
    :down => within_reach(game, chosen.at).filter(gig => Int(gig.carriage) > row)
  }

  candidates.min_by(gig => (Int(gig.carriage) - row).abs())
}

const times_row = 2
const details_row = 13
const margin = 2

pub fn draw(edit frame: Frame, game: Game, choice: Gig?, refusal: GigRefusal?) {
  times = gig_times(game.now)
  var runs = List<Run>()
  if times.is_empty() {
    frame.put(margin, times_row, "There are no more gigs today.", plain)
  } else {
    draw_grid(edit frame, game, times, choice)
    runs = details(game, choice)
  }

  // Those who have promised may not be those who could come if they were asked now.
  if game.booking?.offer is some(booked) {
    text = "Booked: {news.gig_name(booked.gig)}, with {news.names(game, booked.musicians)}, who"
      + " could play {tunes(game, booked)}.\n"
    runs.push(Run { text, style: Style { color: palette.gold } })
  }

  if refusal is some(reason) {
    runs.push(Run { text: news.gig_refusal(reason), style: palette.warning })
  }

  for index, row in tui.wrap(runs, frame.columns - 2 * margin) {
    frame.put_row(margin, details_row + index, row)
  }
}

fn draw_grid(edit frame: Frame, game: Game, times: [Minute], choice: Gig?) {
  frame.put(margin, times_row, "Gigs", faint)
  for index, at in times { frame.put(8 + 9 * index, times_row, clock(at), bold) }
  for carriage in Carriage.all {
    row = times_row + 1 + Int(carriage)
    style = if game.fiddler == :carriage(carriage) { highlight } else { bold }
    frame.put(margin + 1, row, carriage.letter(), style)
    for index, at in times {
      gig = Gig { carriage, at }
      frame.put_row(8 + 9 * index, row, [cell(game, gig, gig == choice)])
    }
  }

  legend = "Numbers count who can come, ★ is a new tune, and · is out of your reach."
  frame.put(margin, times_row + 1 + Carriage.all.size, legend, faint)
}

fn cell(game: Game, gig: Gig, is_chosen: Bool) -> Run {
  offer = game.offer(gig) else return Run { text: "  ·", style: faint }
  has_new_tune = offer.tunes.any(tune => not score.has_played(game.set_list, tune))
  (star, style) = if has_new_tune { ("★", highlight) } else { (" ", plain) }
  inside = "{offer.musicians.size}".pad_start(2) + star
  text = if is_chosen { "[{inside}]" } else { " {inside}" }
  Run { text, style: Style { ..style, reverse: is_chosen } }
}

fn details(game: Game, choice: Gig?) -> List<Run> {
  gig = choice else return [Run { text: "You can't reach any of these in time.\n" }]
  offer = game.offer(gig) else panic("the clock stands still while the page is open")
  [
    Run { text: "{news.gig_name(gig)}, at {gig.station(game.timetable()).title}\n", style: bold },
    Run { text: "Can come: {musicians(game, offer)}\n" },
    Run { text: "Could play: {tunes(game, offer)}\n" },
  ]
}

fn musicians(game: Game, offer: Offer) -> Text {
  if offer.musicians.is_empty() { return "nobody in your notebook" }
  news.listed(offer.musicians.map(id => {
    musician = game.passengers[id]
    "{musician.name} ({(musician.instrument else panic("only musicians are asked")).name})"
  }))
}

fn tunes(game: Game, offer: Offer) -> Text {
  if offer.tunes.is_empty() { return "nothing" }
  news.listed(offer.tunes.map(tune => "{tune.short_title}{mark(game, tune)}"))
}

fn mark(game: Game, tune: Tune) -> Str {
  if score.has_played(game.set_list, tune) { "✓" } else { "★" }
}
