// What the screen shows, and what each key does.
import extra/term_ui as ui
import extra/tui { Frame, Key, Run, Style }
import ./app { App, Page }
import ./gig_page
import ./covers
import ./map
import ./music { Tune }
import ./news
import ./notebook
import ./palette { bold, faint }
import ./roster
import ./scene
import ./score
import ./timetable { clock }

const min_rows = 24
const beat_time = 120ms

// How long a minute of music takes to go by. At any other time, the clock waits for a key.
const music_minute = 450ms

const page_shortcuts: [(Char, Page); 5] = [
  ('t', :tunes),
  ('m', :map),
  ('n', :notebook),
  ('g', :gigs),
  ('?', :help),
]

// This runs again after every key or timer, so it changes the state only inside a handler.
//
// `size` is the terminal's columns and rows right now. `ui.with_size` won't do, since it still has
// the old size for a key or a timer that comes just after a resize.
pub fn show(edit app: App, size: (Int, Int)) {
  // The timer's only job is to move the scenery.
  _ = ui.every("beat", beat_time)
  beat = ui.elapsed().ms() / beat_time.ms()
  ui.canvas((edit frame) => draw(edit frame, app, beat))
  if ui.is_pressed(:char('q')) and app.confirm_quit() { ui.quit() }
  if is_too_small(size) {
    // The day is paused. Even the keys that term_ui handles itself are dropped, such as Ctrl-Z.
    ui.intercept_keys(event => event is not (:key(:char('q'), :plain) | :key(:char('c'), :ctrl)))
  } else if not app.game.is_over() {
    day_keys(edit app)
  } else if ui.is_pressed(:enter) {
    app = app.next_day()
  }
}

fn is_too_small(size: (Int, Int)) -> Bool { size.0 < scene.width or size.1 < min_rows }

fn day_keys(edit app: App) {
  for (key, page) in page_shortcuts {
    if ui.is_pressed(:char(key)) { app.turn_to(page) }
  }

  for tune in Tune.all {
    if ui.is_pressed(:char(tune.key())) { app.play(tune) }
  }

  match app.page {
    :railway => play_keys(edit app)
    :gigs => gig_keys(edit app)
    else => page_keys(edit app)
  }
}

fn gig_keys(edit app: App) {
  if ui.is_pressed(:left) { app.choose(:left) }
  if ui.is_pressed(:right) { app.choose(:right) }
  if ui.is_pressed(:up) { app.choose(:up) }
  if ui.is_pressed(:down) { app.choose(:down) }
  if ui.is_pressed(:enter) { app.book() }
  if ui.is_pressed(:char('x')) { app.call_off() }
  for key in [Key.escape, :char(' ')] {
    if ui.is_pressed(key) { app.turn_to(:railway) }
  }
}

fn page_keys(edit app: App) {
  for key in [Key.escape, :enter, :char(' ')] {
    if ui.is_pressed(key) { app.turn_to(:railway) }
  }
}

fn play_keys(edit app: App) {
  if ui.is_pressed(:left) { app.walk(:west) }
  if ui.is_pressed(:right) { app.walk(:east) }
  if ui.is_pressed(:up) { app.use_door(:upper) }
  if ui.is_pressed(:down) { app.use_door(:lower) }
  if ui.is_pressed(:enter) { app.talk() }
  if ui.is_pressed(:char(' ')) { app.wait() }
  if ui.is_pressed(:char('w')) { app.wait_for_event() }
  if app.is_playing() and ui.every("music", music_minute) { app.play_on() }
}

fn draw_pause(edit frame: Frame, app: App) {
  warning = app.quit_warning().map(words => words + "\n") else ""
  text = "{warning}Please enlarge to {scene.width}x{min_rows}. The day is paused."
  for index, row in tui.wrap([Run { text }], frame.columns) { frame.put_row(0, index, row) }
}

fn draw(edit frame: Frame, app: App, beat: Int) {
  if is_too_small((frame.columns, frame.rows)) { return draw_pause(edit frame, app) }

  var page = Frame.new((scene.width, frame.rows))
  draw_header(edit page, app)
  match app.page {
    _ if app.game.is_over() => covers.draw_ending(edit page, app.day, app.game)
    :help => covers.draw_help(edit page, app.day)
    :railway => {
      page.put_frame(0, 1, scene.draw(app, beat))
      draw_below_scene(edit page, app)
    }
    :map => map.draw(edit page, app.game)
    :notebook => notebook.draw_musicians(edit page, app.game)
    :tunes => notebook.draw_tunes(edit page, app.game)
    :gigs => gig_page.draw(edit page, app.game, app.choice, app.gig_refusal)
  }

  page.put_row(0, page.rows - 1, key_help(app))
  frame.put_frame((frame.columns - scene.width) / 2, 0, page)
}

fn key_help(app: App) -> List<Run> {
  keys_shown(app).flat_map(((key, verb)) => {
    [Run { text: key, style: bold }, Run { text: " {verb}  ", style: faint }]
  })
}

fn keys_shown(app: App) -> List<(Str, Str)> {
  if app.game.is_over() { return [("Enter", "next day"), ("q", "quit")] }
  if app.page is :gigs {
    return [
      ("←→↑↓", "choose"),
      ("Enter", "book"),
      ("x", "call off"),
      ("Esc", "back"),
      ("1-7", "play"),
      ("q", "quit"),
    ]
  }

  if app.page is not :railway {
    return [
      ("Esc", "back"),
      ("1-7", "play"),
      ("t", "tunes"),
      ("m", "map"),
      ("n", "notebook"),
      ("g", "gigs"),
      ("q", "quit"),
    ]
  }

  [
    ("←→↑↓", "walk"),
    ("Enter", talk_verb(app)),
    ("Space/w", "wait"),
    ("t", "tunes"),
    ("m", "map"),
    ("n", "notes"),
    ("g", "gigs"),
    ("?", "help"),
  ]
}

fn talk_verb(app: App) -> Str {
  passenger = app.game.passengers[app.beside() else return "talk"]
  if not passenger.is_met { return "meet" }
  if passenger.instrument is none { return "talk" }
  if passenger.is_following { "let go" } else { "invite" }
}

fn draw_header(edit page: Frame, app: App) {
  page.put(0, 0, " {clock(app.game.now)} ", Style { bold: true, reverse: true })
  page.put(8, 0, news.position(app.game), bold)
  set_list = app.game.set_list
  tally = "♪ {score.tune_count(set_list)}/{Tune.all.size}  {score.coins(set_list)} coins"
  page.put(scene.width - tui.display_width(tally), 0, tally, Style { color: palette.gold })
}

// The messages end just above the keys, or above the gig's row if one is booked. If they need more
// than two rows, the roster gives way, and once it's down to a heading and one person, they cover
// it and then the picture.
fn draw_below_scene(edit page: Frame, app: App) {
  top = 1 + scene.height
  var bottom = page.rows - 1
  if news.way_to_gig(app.game) is some(way) {
    bottom -= 1
    page.put(0, bottom, way, palette.highlight)
  }

  room = bottom - top
  messages = tui.wrap(message_runs(app), scene.width)
  page.put_frame(0, top, roster.draw(app, (room - messages.size).clamp(2, room - 2)))

  var said = Frame.new((scene.width, messages.size))
  for index, row in messages { said.put_row(0, index, row) }
  page.put_frame(0, bottom - messages.size, said)
}

fn message_runs(app: App) -> List<Run> {
  game = app.game
  style = Style { color: palette.gold }
  warning = app.warning().map(words => words + " ") else ""
  said = Run { text: warning + app.messages.map(message => message + " ").join("") }
  if game.performance is some(playing) {
    bar = "██".repeat(game.now - playing.started) + "░░".repeat(playing.ends() - game.now)
    return [
      Run {
        text: "♫ {playing.tune.title} {bar} with {news.names(game, playing.players)}\n",
        style,
      },
      said,
    ]
  }

  fresh = Tune.all.filter(tune => not score.has_played(game.set_list, tune) and game.is_ready(tune))
  hints = fresh.map(tune => "{tune.key()} for the {tune.short_title}")
  if hints.is_empty() {
    [said]
  } else {
    [said, Run { text: "Press {hints.join(", or ")}.", style }]
  }
}
