// What the screen shows, and what each key does.
import extra/term_ui as ui
import extra/tui { Frame, Run, Style }
import ./app { App }
import ./news
import ./palette { bold, faint, plain }
import ./roster
import ./scene
import ./timetable { clock }

const min_rows = 24
const beat_time = 120ms

// This runs again after every key or timer, so it changes the state only inside a handler.
pub fn show(edit app: App) {
  // The timer's only job is to move the scenery.
  _ = ui.every("beat", beat_time)
  beat = ui.elapsed().ms() / beat_time.ms()
  ui.canvas((edit frame) => draw(edit frame, app, beat))
  play_keys(edit app)
  if ui.is_pressed(:char('q')) { ui.quit() }
}

fn play_keys(edit app: App) {
  if ui.is_pressed(:left) { app.walk(:west) }
  if ui.is_pressed(:right) { app.walk(:east) }
  if ui.is_pressed(:up) { app.use_door(:upper) }
  if ui.is_pressed(:down) { app.use_door(:lower) }
  if ui.is_pressed(:enter) { app.talk() }
  if ui.is_pressed(:char(' ')) { app.wait() }
  if ui.is_pressed(:char('w')) { app.wait_for_train() }
}

fn draw(edit frame: Frame, app: App, beat: Int) {
  if frame.columns < scene.width or frame.rows < min_rows {
    return frame.put(0, 0, "Please enlarge to {scene.width}x{min_rows}.", plain)
  }

  var page = Frame.new((scene.width, frame.rows))
  draw_header(edit page, app)
  page.put_frame(0, 1, scene.draw(app, beat))
  draw_below_scene(edit page, app)
  page.put(0, page.rows - 1, key_help(app), faint)
  frame.put_frame((frame.columns - scene.width) / 2, 0, page)
}

fn key_help(app: App) -> Text {
  "←→ walk  ↑↓ door  Enter {talk_verb(app)}  Space wait  w wait longer  q quit"
}

fn talk_verb(app: App) -> Str {
  passenger = app.game.passengers[app.beside() else return "talk"]
  if not passenger.is_met { return "meet" }
  if passenger.instrument is none { return "talk" }
  if passenger.is_following { "let go" } else { "invite" }
}

fn draw_header(edit page: Frame, app: App) {
  page.put(0, 0, " {clock(app.game.now)} ", Style { bold: true, reverse: true })
  page.put(8, 0, news.position(app.game), bold)
}

// The messages end just above the keys. If they need more than two rows, the roster gives way.
fn draw_below_scene(edit page: Frame, app: App) {
  top = 1 + scene.height
  room = page.rows - 1 - top
  wrapped = tui.wrap([Run { text: app.messages.join(" ") }], scene.width)
  messages = wrapped.first_items(room - 2)
  page.put_frame(0, top, roster.draw(app, room - max(messages.size, 2)))
  for index, row in messages { page.put_row(0, page.rows - 1 - messages.size + index, row) }
}
