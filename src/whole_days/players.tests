// Four players, who each play whole days by the keys while the referee checks them.
import random
import ../app { App }
import ../game { Game, everyone_met, seasoned }
import ../music { Tune }
import ../seating { carriage_seats }
import ../walking { Spot }
import ./referee { Event, Input, Press, Referee, missing_events }
import ./screen_checks { gig_row, move_shown }

// The random player

fn random_inputs(edit rng: random.Rng) -> List<Input> {
  choices: List<List<Input>> = [
    [:key(:up)],
    [:key(:down)],
    [:key(:right)],
    [:key(:left)],
    [:key(:enter)],
    [:key(:enter), :key(:enter)],
    [:key(:enter), :key(:enter), :key(:right)],
    [:key(:enter), :key(:enter), :key(:left)],
    [:key(:space)],
    [:key(:w)],
    [:play(:polka)],
    [:play(:air)],
    [:play(:jig), :play(:waltz), :play(:reel), :play(:march), :play(:medley)],
    [:key(:m)],
    [:key(:n)],
    [:key(:t)],
    [:key(:help)],
  ]
  choices[rng.below(choices.size)]
}

test "a whole day of random keys keeps every promise on the screen" {
  set_time_limit(120s)
  day = each(1..=6)
  var referee = Referee.new(App.new(u32(day))), rng = random.new(day)
  while not referee.window.app.game.is_over() {
    referee.give_all(random_inputs(edit rng) + [:pause])
  }
}

// The keen player

// Recruits whoever is at hand, and plays what it can. It's often rash, and sometimes random.
fn keen_inputs(app: App, edit rng: random.Rng) -> List<Input> {
  game = app.game
  if app.page is not :railway { return [:key(:space)] }
  if rng.chance(0.1) { return random_inputs(edit rng) }

  arrow = Input.key([Press.left, :right][rng.below(2)])
  door = Input.key([Press.up, :down][rng.below(2)])
  if game.fiddler is :platform(_) {
    return if rng.chance(0.8) { [door] } else { [:key(:w)] }
  }

  if game.performance is not none {
    if rng.chance(0.97) { return [:pause] }
    return [door] + List.filled(rng.below(12), Input.pause) + [door]
  }

  if app.beside() is some(id) and is_recruit(game, id) { return [:key(:enter)] }
  tunes = Tune.all.filter(tune => is_worth_playing(game, tune))
  if rng.choice(tunes) is some(tune) { return [:play(tune), :play(tune)] }
  if rng.chance(0.2) { [:key(:space)] } else { List.filled(1 + rng.below(3), arrow) }
}

fn is_recruit(game: Game, id: Size) -> Bool {
  passenger = game.passengers[id]
  passenger.instrument is not none and not passenger.is_following and game.spare(id) > 0
}

fn is_worth_playing(game: Game, tune: Tune) -> Bool {
  has_new_ears = game.people_at(game.fiddler).any(id => not game.passengers[id].knows(tune))
  is_new = not game.set_list.any(played => played.tune == tune)
  game.missing_parts(tune).is_empty() and (has_new_ears or is_new)
}

fn keen_day(day: u32, take game: Game) -> Set<Event> {
  var referee = Referee.new(App.of(day, game)), rng = random.new(day)
  while not referee.window.app.game.is_over() {
    referee.give_all(keen_inputs(referee.window.app, edit rng))
  }

  referee.events
}

test "a keen player meets every warning and every way for a tune to end, and is never misled" {
  set_time_limit(120s)
  var events = Set<Event>()
  for day in 1..=3 { events.add_all(keen_day(u32(day), Game.new(u32(day)))) }
  expect missing_events(:keen, events) == []
}

test "among seasoned musicians, a keen player gets as far as the Medley" {
  set_time_limit(120s)

  // It seldom gathers all four instruments, but it does on these days.
  day = u32(each(9, 10))
  expect missing_events(:seasoned, keen_day(day, seasoned(day))) == []
}

// The player who books gigs, and goes by the screen

// Returns the next key on the way to a spot that's a step away.
fn key_toward(app: App, to: Spot) -> Press {
  :carriage(carriage) = to else return :down
  (timetable, now) = (app.game.timetable(), app.game.now)
  goal = timetable.working(carriage, now)
  slot = match app.game.fiddler {
    :carriage(own) => timetable.working(own, now).slot
    :platform(_) => app.seat / carriage_seats
  }

  if slot != goal.slot {
    return if slot < goal.slot { :right } else { :left }
  }

  if goal.track is :upper { :up } else { :down }
}

// Opens the gig page, and books whichever gig a few arrows lead to. It may be refused.
fn Referee.book_any(edit self, edit rng: random.Rng) {
  arrows = List.filled_by(rng.below(6), _ => Input.key([Press.right, :up, :down][rng.below(3)]))
  @give_all([Input.key(:g)] + arrows + [Input.key(:enter)])
  if @window.app.page is :gigs { @give(:key(:space)) }
}

// Makes each move by the minute shown, and in between recruits, plays and waits as it likes.
fn Referee.go_to_gig(edit self, edit rng: random.Rng) {
  offer = @window.app.game.booking?.offer else return

  // If a new booking was refused, the old gig may already be out of reach.
  if gig_row(@window).contains("no longer") { return }
  while @window.app.game.booking is not none {
    game = @window.app.game
    if move_shown(@window) is some((to, last))
        and game.can_go_to(to)
        and (game.now == last or rng.chance(0.2)) {
      while @window.app.game.fiddler != to { @give(:key(key_toward(@window.app, to))) }
    } else {
      choices: List<Input> = [
        :key(:enter),
        :key(:space),
        :key(:w),
        :pause,
        :play(:polka),
        :play(:air),
      ]
      @give(choices[rng.below(choices.size)])
    }
  }

  expect @window.app.game.fiddler == offer.gig.spot()
  if @window.app.game.performance is none and rng.choice(offer.tunes) is some(tune) {
    @give(:play(tune))
    expect @window.app.game.performance?.tune == tune and @previous_reply == ""
    @note(:offer_played)
  }
}

// Books gigs all day. It goes to some of them, and otherwise carries on as the keen player does.
fn gigging_day(day: u32) -> Set<Event> {
  var referee = Referee.new(App.of(day, everyone_met(day))), rng = random.new(day)
  while not referee.window.app.game.is_over() {
    if referee.window.app.page is not :railway { referee.give(:key(:space)) }
    referee.book_any(edit rng)
    if rng.chance(0.5) { referee.go_to_gig(edit rng) }
    for _ in 0..rng.below(60) { referee.give_all(keen_inputs(referee.window.app, edit rng)) }
    if rng.chance(0.3) { referee.give_all([:key(:g), :key(:x)]) }
  }

  referee.events
}

test "whoever promises comes, and a player who goes by the screen can play what was offered" {
  set_time_limit(120s)
  var events = Set<Event>()
  for day in 1..=3 { events.add_all(gigging_day(u32(day))) }
  expect missing_events(:gigging, events) == []
}

// The player who strays on the way to a gig

// Presses an arrow until it leads somewhere or brings a warning, and then often presses it again.
// Any tune plays on in between.
fn Referee.try_step(edit self, edit rng: random.Rng) {
  arrow = Input.key([Press.left, :right, :up, :down][rng.below(4)])
  start = @window.app.game.fiddler
  for _ in 0..carriage_seats + 1 {
    if @window.app.game.fiddler == start and @window.app.warning() is none { @give_all([arrow]) }
  }

  while @window.app.warning() is not none and rng.chance(0.7) {
    if @window.app.is_playing() { @give_all(List.filled(rng.below(10), Input.pause)) }
    @give_all([arrow])
  }
}

// Makes for a gig, but recruits, plays and wanders on the way, until it's there or can't be.
fn Referee.stray_to_gig(edit self, edit rng: random.Rng) {
  while @window.app.game.booking is not none and not gig_row(@window).contains("no longer") {
    game = @window.app.game
    tunes = Tune.all.filter(tune => game.missing_parts(tune).is_empty())
    if rng.chance(0.3) {
      @try_step(edit rng)
    } else if @window.app.beside() is some(id)
        and is_recruit(game, id)
        and game.performance is none {
      @give(:key(:enter))
    } else if rng.chance(0.4) and rng.choice(tunes) is some(tune) {
      @give_all(List.filled(1 + rng.below(2), Input.play(tune)))
    } else if move_shown(@window) is some((to, _))
        and game.can_go_to(to)
        and game.performance is none {
      while @window.app.game.fiddler != to { @give(:key(key_toward(@window.app, to))) }
    } else {
      @give(:key(if rng.chance(0.5) { :space } else { :w }))
    }
  }
}

fn straying_day(day: u32) -> Set<Event> {
  var referee = Referee.new(App.of(day, everyone_met(day))), rng = random.new(day)
  while not referee.window.app.game.is_over() {
    referee.book_any(edit rng)
    referee.stray_to_gig(edit rng)
    referee.give_all([:key(:space)])
  }

  referee.events
}

test "a player who strays on the way to a gig is told truly what each step and tune would cost" {
  set_time_limit(120s)
  var events = Set<Event>()

  // People seldom board between its two presses, but they do on day 40. On day 28, a run of
  // messages covers the list.
  for day in [1, 2, 3, 28, 40] { events.add_all(straying_day(u32(day))) }
  expect missing_events(:straying, events) == []
}
