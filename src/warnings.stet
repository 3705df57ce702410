// Decides what takes a second press, and how long a warning holds. news.stet has the words.
//
// Each `before_` function returns the warning that a key has to give, or none if the key can go
// ahead. `shown` is the warning that was on the screen when the key was pressed.
import ./cost { Cost }
import ./game { Game }
import ./music { Tune }
import ./walking { Spot }

// A step's warning keeps the cost that the player was told. A tune may play on between the two
// presses, so the step can come to cost more than that, or less.
pub type Warning = step(to: Spot, told: Cost) | play(Tune) | quit

pub fn before_step(game: Game, to: Spot, shown: Warning?) -> Warning? {
  cost = game.cost_of(to)
  is_told = shown is some(:step(spot, told)) and spot == to and cost.is_within(told)
  if cost.is_free() or is_told { none } else { :step(to, cost) }
}

// A tune that can't begin is refused, with no warning first.
pub fn before_tune(game: Game, tune: Tune, shown: Warning?) -> Warning? {
  is_told = shown == Warning.play(tune)
  if game.can_begin(tune) and game.is_risky(tune) and not is_told { :play(tune) } else { none }
}

// A day isn't saved, so there's something to lose once it has begun, and until it's over.
pub fn before_quit(game: Game, shown: Warning?) -> Warning? {
  if game.now == 0 or game.is_over() or shown == Warning.quit { none } else { :quit }
}

// A tune that plays on by itself can make a warning lapse, as doors close, followers leave,
// promises end or the day does. A warning about a tune is only given while the clock stands still.
pub fn Warning.still_holds(self, game: Game) -> Bool {
  match self {
    :step(to, told) => game.can_go_to(to) and not game.cost_of(to).shared_with(told).is_free()
    :play(_) => true
    :quit => not game.is_over()
  }
}
