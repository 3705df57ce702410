// A simple player, who shows that a day is worth playing. It never plans ahead or changes trains.
import ../game { Game }
import ../music { Tune }
import ../score
import ../timetable { Carriage }
import ../walking { Spot }

// There's no telling whether a stranger has time to spare.
fn is_recruit(game: Game, id: Size, spot: Spot) -> Bool {
  passenger = game.passengers[id]
  passenger.instrument is not none
    and not passenger.is_following
    and (not passenger.is_met or game.can_come(id, spot))
}

fn best_tune(game: Game) -> Tune? {
  Tune.all.last_where(tune => {
    new_ears = game.people_at(game.fiddler).count(id => not game.passengers[id].knows(tune))
    game.missing_parts(tune).is_empty()
      and game.early_leaver(tune) is none
      and (new_ears >= 3 or not score.has_played(game.set_list, tune))
  })
}

// Heads along the train toward the nearest musician who could join.
fn next_spot(game: Game, own: Carriage) -> Spot {
  train = game.timetable().train(own, game.now)
  at = train.find(own) else panic("a carriage is in its own train")
  wanted = train.filter(each => {
    game.people_at(:carriage(each)).any(id => is_recruit(game, id, :carriage(each)))
  })

  nearest = wanted.filter_map(each => train.find(each)).min_by(index => (index - at).abs()) else at
  :carriage(train[at + (nearest - at).sign()])
}

fn take_turn(edit game: Game) {
  :carriage(own) = game.fiddler else return game.pass_minute(:carriage(:c))
  if game.performance is not none { return game.pass_minute(game.fiddler) }

  for id in game.people_at(game.fiddler) {
    if not is_recruit(game, id, game.fiddler) { continue }
    if not game.passengers[id].is_met {
      game.meet(id)
      return game.pass_minute(game.fiddler)
    }

    game.invite(id)
  }

  if best_tune(game) is some(tune) { return game.strike_up(tune) }
  game.pass_minute(next_spot(game, own))
}

fn busk(day: u32) -> Game {
  var game = Game.new(day)
  while not game.is_over() { take_turn(edit game) }
  game
}

test "a simple player soon has a tune and manages most of them, but seldom all seven" {
  var perfect_days = 0
  for day in 1..=30 {
    set_list = busk(u32(day)).set_list
    expect set_list[0].ended <= 30 and score.tune_count(set_list) >= 4
    if score.tune_count(set_list) == Tune.all.size { perfect_days += 1 }
  }

  expect 1 <= perfect_days <= 10
}
