// What the screen shows, and what each key does.
import extra/term_ui as ui
import ./app { App }
import ./timetable { Carriage, clock }

pub fn show(edit app: App) {
  ui.label(clock(app.now))
  for carriage in Carriage.all {
    working = app.timetable.working(carriage, app.now)
    ui.label("{carriage.letter()}  {working.from.title} to {working.to.title}")
  }

  if ui.is_pressed(:char(' '), help: "wait") { app.wait() }
  if ui.is_pressed(:char('q'), help: "quit") { ui.quit() }
  ui.key_help()
}
