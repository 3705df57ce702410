// What the screen shows, and what each key does.
import extra/term_ui as ui
import ./app { App }
import ./news
import ./timetable { clock }

pub fn show(edit app: App) {
  ui.label("{clock(app.game.now)}  {news.position(app.game)}")
  ui.text(app.messages.join(" "))
  play_keys(edit app)
  if ui.is_pressed(:char('q')) { ui.quit() }
}

fn play_keys(edit app: App) {
  if ui.is_pressed(:left) { app.walk(:west) }
  if ui.is_pressed(:right) { app.walk(:east) }
  if ui.is_pressed(:up) { app.use_door(:upper) }
  if ui.is_pressed(:down) { app.use_door(:lower) }
  if ui.is_pressed(:char(' ')) { app.wait() }
  if ui.is_pressed(:char('w')) { app.wait_for_train() }
}
