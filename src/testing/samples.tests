// The railways, people and games that tests start from. Those that have to set a Game's fields,
// such as `staged`, are in game.tests.
import random
import ../app { App }
import ../game { staged }
import ../music { Instrument, Tune }
import ../passenger { Passenger }
import ../routes { Planner }
import ../timetable { Carriage, Minute, Station, Timetable }
import ../travel { Journey, Travel }
import ./window { Window, right, up }

pub fn timetable_for(seed: u32) -> Timetable {
  var rng = random.new(seed)
  Timetable.new(edit rng)
}

pub fn planner_for(seed: u32) -> Planner { Planner.new(timetable_for(seed)) }

// A day has sixteen musicians.
pub const band_names =
  "Abe Ada Ali Ann Bao Bea Ben Cal Col Dev Dot Eli Eve Fay Fen Flo".words().list()

// Ada, who has been met and has no instrument.
pub fn rider(carriage: Carriage, to: Station, due: Minute) -> Passenger {
  travel = Travel { whereabouts: :traveling(:carriage(carriage), Journey { to, due }) }
  Passenger { name: "Ada", travel, is_met: true }
}

pub fn musician(
  carriage: Carriage,
  to: Station,
  due: Minute,
  instrument: Instrument = :drum,
  take tunes: List<Tune> = [],
) -> Passenger {
  Passenger { ..rider(carriage, to, due), instrument, tunes }
}

// Ada can play the Polka in C, and is due in Midford. Someone else there has yet to learn it.
pub fn polka_app(now: Minute, due: Minute) -> App {
  App.of(1, staged(now, :c, [
    musician(:c, :midford, due, :guitar, [:polka]),
    musician(:c, :eastwick, 61),
  ]))
}

// Ada, Bea, Cal and Dev play one instrument each. Dev, the drummer, has yet to hear the Polka.
pub fn medley_app(take listeners: List<Passenger>) -> App {
  names = ["Ada", "Bea", "Cal", "Dev"]
  band = Instrument.all.map(instrument => {
    var tunes: List<Tune> = [:air, :jig, :waltz, :reel]
    if instrument != :drum { tunes.push(:polka) }
    Passenger { ..musician(:c, :eastwick, 61, instrument, tunes), name: names[Int(instrument)] }
  })

  App.of(1, staged(16, :c, band + listeners))
}

// Returns the text on the screen after these keys are typed on day 1, past its title page.
pub fn screen_after(keys: Str) -> Text { Window.new(App.new(1), "\r{keys}").screen }

// On day 2, it's then 08:57 in C, beside Ali, a cellist who is due in Crow Jn by 11:46.
pub fn opening() -> Window { Window.new(App.new(2), "\r{up}\r") }

// It's then 08:59, and Ned and Joy have been met too. Joy, who is going to Midford, has the Polka.
pub fn trio() -> Window {
  var window = opening()
  window.press("{right}\r{right}\r")
  window
}

// Books F at 09:30, which is in the other train at Midford. Only Ali can promise to be there.
pub fn with_gig_in_f(take window: Window) -> Window {
  window.book("F", "09:30")
  window
}
