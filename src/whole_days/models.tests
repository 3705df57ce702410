// Plain versions of rules that the referee checks. They share no code with the game's own, so that
// one slip can't change both.
import ../game { Game }
import ../gig { plain_moves }
import ../music { Tune }
import ../passenger { Passenger }
import ../timetable { Minute }
import ../walking { Spot }

pub fn knows(passenger: Passenger, tune: Tune) -> Bool {
  is_musician = passenger.instrument is not none
  passenger.tunes.has(tune)
    or (tune == :medley and is_musician and Set.of(passenger.tunes).size >= 5)
}

// Says whether a plain search finds a way to the booked gig, from this spot at that minute.
pub fn has_way_to_gig(game: Game, from: Spot, at: Minute) -> Bool {
  game.booking?.offer.gig is some(gig) and plain_moves(game.timetable(), from, at, gig) is not none
}

// Returns what a warning has to say of the gig, if this tune were to begin now.
pub fn clash_with_gig(game: Game, tune: Tune) -> Text {
  gig = game.booking?.offer.gig else return ""
  last_note = game.now + tune.minutes
  if game.fiddler == gig.spot() {
    if last_note > gig.at {
      return "The {tune.short_title} would still be playing at the gig. "
    }
  } else if has_way_to_gig(game, game.fiddler, game.now) {
    if last_note >= gig.at or not has_way_to_gig(game, game.fiddler, last_note) {
      return "The {tune.short_title} would make you miss the gig. "
    }
  }

  ""
}
