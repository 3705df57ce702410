// The state of the interface, and what the player can do to it.
import random
import ./timetable { Minute, Timetable, closing }

pub type App { pub readonly timetable: Timetable, pub readonly now: Minute = 0 }

pub fn App.new(day: u32) -> App {
  var rng = random.new(day)
  App { timetable: Timetable.new(edit rng) }
}

pub fn App.wait(edit self) {
  if @now < closing { @now += 1 }
}
