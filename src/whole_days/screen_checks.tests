// Checks that one screen is true of the game behind it, whichever key led there.
import extra/tui { Run }
import ../game { Game, counts_if_played_out }
import ../gig { plain_moves }
import ../music { Tune }
import ../passenger { Passenger }
import ../scene
import ../testing/window { Window, words_of }
import ../timetable { Minute, clock }
import ../walking { Spot, all_spots }
import ./models { clash_with_gig, knows }

// The top row, the picture and the list's heading come before it.
const first_person_row = 2 + scene.height

pub fn check_screen(window: Window, coins: Int) {
  (game, lines) = (window.app.game, window.screen.lines())
  tunes = Set.of(game.set_list.map(played => played.tune)).size
  expect lines[0].contains(clock(game.now)) and lines[0].ends_with("♪ {tunes}/7  {coins} coins")
  if window.app.beside() is some(id) { expect game.is_here(id) }
  if game.is_over() or window.app.page is not :railway { return }

  check_way_to_gig(window)

  // Every message can be read, however it's wrapped.
  words = window.words()
  for message in window.app.messages { expect words.contains(message) }
  if window.app.warning() is some(warning) { expect words.contains(warning) }

  suggested = Tune.all.filter(tune => should_suggest(game, tune))
  for tune in Tune.all {
    expect words.contains(" {suggestion(tune)}") == suggested.has(tune)
  }

  for id, passenger in game.passengers {
    row = lines[first_person_row..].first_where(line => is_row_of(line, passenger))
    if window.app.beside() == id and passenger.is_met and not is_list_covered(window, suggested) {
      expect row?.starts_with("▸") == true
    }

    if row is some(text) {
      expect passenger.is_met and game.is_here(id)
      check_row(text, passenger, game.spare(id))
    }
  }
}

// A tune is suggested just when it's new, would count if it began now, and would spare the gig.
fn should_suggest(game: Game, tune: Tune) -> Bool {
  is_new = not game.set_list.any(played => played.tune == tune)
  is_new
    and (counts_if_played_out(game, tune) catch _ { false })
    and clash_with_gig(game, tune) == ""
}

fn suggestion(tune: Tune) -> Text { "{Int(tune) + 1} for the {tune.short_title}" }

// Says whether there's too much to say for the rows below the list's first person. It goes by the
// words and not by the screen, so that it doesn't excuse a list that's covered with no need.
fn is_list_covered(window: Window, suggested: [Tune]) -> Bool {
  app = window.app
  var sentences = app.messages
  if app.warning() is some(warning) { sentences.insert(0, warning) }
  if not suggested.is_empty() {
    sentences.push("Press {suggested.map(tune => suggestion(tune)).join(", or ")}.")
  }

  // The keys have a row, and so do a tune that's playing and a gig that's booked.
  other_rows = 1 + Int(app.is_playing()) + Int(app.game.booking is not none)
  message_rows = tui.wrap([Run { text: sentences.join(" ") }], scene.width).size
  first_person_row + 1 + message_rows + other_rows > window.screen.lines().size
}

fn is_row_of(line: Str, passenger: Passenger) -> Bool {
  line.starts_with("  {passenger.name} ") or line.starts_with("▸ {passenger.name} ")
}

fn check_row(row: Str, passenger: Passenger, spare: Int) {
  :traveling(_, journey) = passenger.travel.whereabouts else panic("they're here")
  var words: List<Text> = [passenger.name]
  if passenger.instrument is some(instrument) { words.push(instrument.name) }
  words.append(Tune.all.filter(tune => knows(passenger, tune)).map(tune => Text(tune.short_title)))
  words.push("{journey.to.title} {clock(journey.due)}")
  words.push(if spare < 100 { "{spare}m" } else { "{spare / 60}h+" })
  if passenger.is_following { words.push("with you") }
  expect words_of(row.trim_prefix("▸")) == words.join(" ")
}

// Returns the gig's row on the screen, or nothing if it has none.
pub fn gig_row(window: Window) -> Text {
  window.screen.lines().first_where(line => line.starts_with("Gig: ")) else ""
}

// Reads the next move, and the last minute for it, from the screen.
pub fn move_shown(window: Window) -> (Spot, Minute)? {
  row = gig_row(window)
  to = try all_spots.first_where(spot => match spot {
    :platform(station) => row.contains("Get off at {station.title} by")
    :carriage(carriage) if window.app.game.fiddler is :platform(_) =>
      row.contains("Board {carriage.letter()} by")
    :carriage(carriage) => row.contains("Walk through to {carriage.letter()} by")
  })

  var last = window.app.game.now
  while not row.contains(" by {clock(last)}") { last += 1 }
  (to, last)
}

// The way that's shown is one that a plain search finds to have the fewest moves.
fn check_way_to_gig(window: Window) {
  (game, row) = (window.app.game, gig_row(window))
  expect row.is_empty() == (game.booking is none)
  gig = game.booking?.offer.gig else return
  fewest = plain_moves(game.timetable(), game.fiddler, game.now, gig)
  expect row.starts_with("Gig: {gig.carriage.letter()} at {clock(gig.at)}")
  expect row.contains("no longer") == (fewest is none)
    and row.contains("only stay") == (fewest == 0)
  if fewest is some(moves) and moves > 0 {
    (to, last) = move_shown(window) else panic("no move is shown")
    expect plain_moves(game.timetable(), to, last + 1, gig) == moves - 1
  }
}
