// The instruments that passengers carry, and the tunes in the fiddler's book.

pub type Instrument = whistle | guitar | cello | drum

pub table Tune | title: Str            | short_title: Str | minutes: Int {
  polka        | "The Platform Polka"  | "Polka"          | 4
  air          | "The Heron's Air"     | "Air"            | 5
  jig          | "The Signalman's Jig" | "Jig"            | 6
  waltz        | "The Sleeper Waltz"   | "Waltz"          | 7
  reel         | "The Coupling Reel"   | "Reel"           | 8
  march        | "The Viaduct March"   | "March"          | 9
  medley       | "The Day Pass Medley" | "Medley"         | 12
}

pub fn Tune.key(self) -> Char { Char(u8(Int(self)) + '1') }

// A musician who has this many tunes can string them into the medley.
pub const tunes_for_medley = 5

// Returns the parts that a tune needs besides the fiddle.
pub fn Tune.parts(self) -> List<Instrument> {
  // Every tune needs a band, in which nobody can take two parts.
  claim result.size > 0 and every part in result { result.count(each => each == part) == 1 }

  match self {
    :polka => [:guitar]
    :air => [:cello]
    :jig => [:whistle, :drum]
    :waltz => [:guitar, :cello]
    :reel => [:whistle, :guitar, :drum]
    :march => [:whistle, :cello, :drum]
    :medley => [:whistle, :guitar, :cello, :drum]
  }
}
