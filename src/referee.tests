// Plays the game by its keys, and after each one checks what happened, and what the screen says of
// it. The game's rules are proved, so this looks at the keys and the words, which aren't.
import random
import extra/term_ui as ui
import ./app { App }
import ./game { Game, counts_if_played_out, seasoned }
import ./music { Tune }
import ./passenger { Passenger }
import ./scene
import ./timetable { Carriage, Track, clock }
import ./view
import ./walking { Spot }

table Press | text: Str {
  up        | "\x1b[A"
  down      | "\x1b[B"
  right     | "\x1b[C"
  left      | "\x1b[D"
  enter     | "\r"
  space     | " "
  w         | "w"
  m         | "m"
  n         | "n"
  t         | "t"
  help      | "?"
}

type Input = key(Press) | play(Tune) | pause

// Things that a test can ask to have happened, so that it doesn't pass by doing nothing.
type Event =
  | applause
  | fell_apart
  | walked_out
  | tune_warning
  | left_behind
  | goodbye
  | own_stop
  | medley

type Referee {
  app: App,
  events: Set<Event> = Set(),
  session: ui.Session,
  coins: Int = 0,
  // The last key, and what was said in answer to it.
  last_input: Input = :pause,
  last_answer: Text = "",
  // Whether the tune that's being played began in spite of a warning.
  is_doomed: Bool = false,
}

fn Referee.new(take app: App) -> Referee { Referee { app, session: ui.Session.new((80, 24)) } }

// Stops at the end of the day, since Enter would then begin another.
fn Referee.give_all(edit self, inputs: [Input]) {
  for input in inputs {
    if not @app.game.is_over() { @give(input) }
  }
}

fn Referee.give(edit self, input: Input) {
  before = copy @app
  match input {
    :key(press) => @session.send_keys(press.text)
    :play(tune) => @session.send_keys("{Int(tune) + 1}")
    :pause => @session.advance(200ms)
  }

  edit app = @app
  screen = @session
    .render((edit provider) => with ui.View = edit provider { view.show(edit app, (80, 24)) })
    .text()

  // Messages stay up through a pause or a change of page, so only the new ones count.
  is_page_key =
    input is :key(:m | :n | :t | :help) or (before.page is not :railway and input is :key(_))
  messages =
    copy @app.messages[if input is :pause or is_page_key { before.messages.size } else { 0 }..]
  warning = if input is :pause { "" } else { @app.warning() else "" }
  said = messages.join(" ") + warning
  if is_page_key {
    expect @app.game.now == before.game.now and said == ""
    expect @app.game.passengers == before.game.passengers
  } else {
    check_move(before, @app, input, said)
    @check_followers(before, input, said)
    @check_start(before.game, input, said)
    @check_end(before.game, said)
    check_medley_news(before.game, @app.game, messages)
  }

  @check_screen(screen)
  if input is not :pause {
    @last_input = input
    @last_answer = said
  }
}

// Each arrow leads where it points, and nothing else moves the fiddler.
fn check_move(before: App, after: App, input: Input, said: Str) {
  (game, to) = (before.game, after.game.fiddler)
  (timetable, minutes) = (game.timetable(), after.game.now - game.now)
  is_warned = said.ends_with("Press again to go anyway.")
  match input {
    :key(:left | :right) => {
      step = if input == :key(:right) { 1 } else { -1 }
      expect minutes == if to == game.fiddler { 0 } else { 1 }
      if to == game.fiddler and after.seat != before.seat {
        expect (after.seat - before.seat).sign() == step
      } else if game.fiddler is :carriage(own) {
        train = timetable.train(own, game.now)
        at = train.find(own) else panic("a carriage is in its own train")
        expect to == :carriage(if is_warned { own } else { train.get(at + step) else own })
        expect (said == "This is the end of the train.") == (train.get(at + step) is none)
      } else {
        expect to == game.fiddler
      }
    }
    :key(:up | :down) => {
      track: Track = if input == :key(:up) { :upper } else { :lower }
      exits: List<Spot> = match game.fiddler {
        :carriage(own) => [:platform(timetable.working(own, game.now).from)]
        :platform(station) => Carriage.all
          .filter(each => timetable.working(each, game.now).from == station)
          .filter(each => timetable.working(each, game.now).track == track)
          .map(each => Spot.carriage(each))
      }

      if game.now % 15 < 5 and not exits.is_empty() and not is_warned {
        expect exits.has(to) and minutes == 1
      } else {
        expect to == game.fiddler and minutes == 0
      }
    }
    else => {
      is_playing = game.performance is not none
      expect to == game.fiddler and match input {
        :key(:space) => minutes == 1
        :key(:w) => minutes >= 1
        :key(:enter) => {
          meets = not is_playing and before.beside() is some(id) and not game.passengers[id].is_met
          minutes == Int(meets)
        }
        :pause => minutes <= Int(is_playing and before.page is :railway)
        else => minutes == 0
      }
    }
  }
}

// Nobody joins unasked or leaves unannounced, and a move only loses those whom its warning named.
fn Referee.check_followers(edit self, before: App, input: Input, said: Str) {
  game = @app.game
  for id, was in before.game.passengers {
    (now, is_spoken_to) = (game.passengers[id], input == :key(:enter) and before.beside() == id)
    if now.is_met != was.is_met { expect is_spoken_to and said.contains("I'm {now.name}.") }
    has_joined = now.is_following and not was.is_following
    expect has_joined == said.contains("{now.name}: “Lead on")
    if has_joined { expect is_spoken_to and was.is_met }

    is_let_go = is_spoken_to and was.is_following and before.game.performance is none
    if is_let_go { expect not now.is_following }
    has_left = was.is_following and not now.is_following and not is_let_go
    expect has_left == said.contains("{now.name}: “I must go")
    if not has_left { continue }

    // A goodbye only gives a deadline that's still ahead, at a place that's still to be reached.
    if now.travel.whereabouts is :traveling(_, journey) {
      deadline = "{journey.to.title} by {clock(journey.due)}"
      expect game.now <= journey.due and said.contains("{now.name}: “I must go, to make {deadline}")
    } else {
      expect not said.contains("{now.name}: “I must go, to make")
      _ = @events.add(:own_stop)
    }

    if game.fiddler == before.game.fiddler {
      // Even a long wait only loses someone who had no time left when it began.
      expect before.game.spare(id) == 0
      _ = @events.add(:goodbye)
    } else {
      expect @last_answer.contains(now.name) and @last_answer.contains("would be late from there.")
      _ = @events.add(:left_behind)
    }
  }
}

// Only a tune's own key begins it, and a second press overrides a warning.
fn Referee.check_start(edit self, before: Game, input: Input, said: Str) {
  if said.ends_with("Press again to play anyway.") { _ = @events.add(:tune_warning) }
  is_overriding = input == @last_input and @last_answer.ends_with("Press again to play anyway.")
  if before.performance is none and @app.game.performance is some(begun) {
    expect input == :play(begun.tune) and said == ""
    @is_doomed = is_overriding
  } else if input is :play(_) {
    expect said != "" and not is_overriding
  }
}

// A tune ends as was promised, and earns what NOTES.md says.
fn Referee.check_end(edit self, before: Game, said: Str) {
  game = @app.game
  has_ended = before.performance is not none and game.performance is none
  has_walked_out = has_ended and game.fiddler != before.fiddler
  has_counted = has_ended and not has_walked_out and not @is_doomed
  expect game.set_list.size == before.set_list.size + Int(has_counted)
  expect said.contains("Applause") == has_counted
  expect said.contains("falls apart") == (has_ended and not has_counted)
  expect said.contains("without you") == has_walked_out

  if has_walked_out {
    expect @last_answer.contains("Walking out would end the tune.")
    _ = @events.add(:walked_out)
  } else if has_counted and before.performance?.tune is some(tune) {
    learners = before.people_at(before.fiddler).count(id => {
      knows(game.passengers[id], tune) and not knows(before.passengers[id], tune)
    })

    is_first = not before.set_list.any(played => played.tune == tune)
    coins = tune.parts().size * (learners + if is_first { 10 } else { 0 })
    expect said.contains("the hat takes {coins} coin")
    @coins += coins
    _ = @events.add(if tune == :medley { :medley } else { :applause })
  } else if has_ended {
    _ = @events.add(:fell_apart)
  }
}

// The news names just those musicians who have been met, and have just gained the Medley.
fn check_medley_news(before: Game, after: Game, messages: [Text]) {
  news = messages.filter(message => message.ends_with(" can now play the Medley.")).join(" ")
  for id, now in after.passengers {
    is_new = knows(now, :medley) and not knows(before.passengers[id], :medley)
    expect news.contains(now.name) == (is_new and now.is_met and now.instrument is not none)
  }
}

fn knows(passenger: Passenger, tune: Tune) -> Bool {
  is_musician = passenger.instrument is not none
  passenger.tunes.has(tune)
    or (tune == :medley and is_musician and Set.of(passenger.tunes).size >= 5)
}

fn Referee.check_screen(self, screen: Str) {
  (game, lines) = (@app.game, screen.lines())
  tunes = Set.of(game.set_list.map(played => played.tune)).size
  expect lines[0].contains(clock(game.now)) and lines[0].ends_with("♪ {tunes}/7  {@coins} coins")
  if @app.beside() is some(id) { expect game.is_here(id) }
  if game.is_over() or @app.page is not :railway { return }

  // Every message can be read, however it's wrapped.
  words = screen.words().list().join(" ")
  for message in @app.messages { expect words.contains(message) }
  if @app.warning() is some(warning) { expect words.contains(warning) }

  for id, passenger in game.passengers {
    row = lines[2 + scene.height..].first_where(line => is_row_of(line, passenger))
    if @app.beside() == id and passenger.is_met { expect row?.starts_with("▸") == true }
    if row is some(text) {
      expect passenger.is_met and game.is_here(id)
      check_row(text, passenger, game.spare(id))
    }
  }

  // A tune is offered just when it's new, and would count if it began now.
  for tune in Tune.all {
    is_new = not game.set_list.any(played => played.tune == tune)
    is_offered = words.contains(" {Int(tune) + 1} for the {tune.short_title}")
    expect is_offered == (is_new and (counts_if_played_out(game, tune) catch _ { false }))
  }
}

fn is_row_of(line: Str, passenger: Passenger) -> Bool {
  line.starts_with("  {passenger.name} ") or line.starts_with("▸ {passenger.name} ")
}

fn check_row(row: Str, passenger: Passenger, spare: Int) {
  :traveling(_, journey) = passenger.travel.whereabouts else panic("they're here")
  var words: List<Text> = [passenger.name]
  if passenger.instrument is some(instrument) { words.push(instrument.name) }
  words.append(Tune.all.filter(tune => knows(passenger, tune)).map(tune => Text(tune.short_title)))
  words.push("{journey.to.title} {clock(journey.due)}")
  words.push(if spare < 100 { "{spare}m" } else { "{spare / 60}h+" })
  if passenger.is_following { words.push("with you") }
  expect row.trim_prefix("▸").words().list().join(" ") == words.join(" ")
}

fn random_inputs(edit rng: random.Rng) -> List<Input> {
  choices: List<List<Input>> = [
    [:key(:up)],
    [:key(:down)],
    [:key(:right)],
    [:key(:left)],
    [:key(:enter)],
    [:key(:enter), :key(:enter)],
    [:key(:enter), :key(:enter), :key(:right)],
    [:key(:enter), :key(:enter), :key(:left)],
    [:key(:space)],
    [:key(:w)],
    [:play(:polka)],
    [:play(:air)],
    [:play(:jig), :play(:waltz), :play(:reel), :play(:march), :play(:medley)],
    [:key(:m)],
    [:key(:n)],
    [:key(:t)],
    [:key(:help)],
  ]
  choices[rng.below(choices.size)]
}

test "a whole day of random keys keeps every promise on the screen" {
  set_time_limit(120s)
  day = each(1..=6)
  var referee = Referee.new(App.new(u32(day))), rng = random.new(day)
  while not referee.app.game.is_over() { referee.give_all(random_inputs(edit rng) + [:pause]) }
}

// Recruits whoever is at hand, and plays what it can. It's often rash, and sometimes random.
fn keen_inputs(app: App, edit rng: random.Rng) -> List<Input> {
  game = app.game
  if app.page is not :railway { return [:key(:space)] }
  if rng.chance(0.1) { return random_inputs(edit rng) }

  arrow = Input.key([Press.left, :right][rng.below(2)])
  door = Input.key([Press.up, :down][rng.below(2)])
  if game.fiddler is :platform(_) {
    return if rng.chance(0.8) { [door] } else { [:key(:w)] }
  }

  if game.performance is not none {
    if rng.chance(0.97) { return [:pause] }
    return [door] + List.filled(rng.below(12), Input.pause) + [door]
  }

  if app.beside() is some(id) and is_recruit(game, id) { return [:key(:enter)] }
  tunes = Tune.all.filter(tune => is_worth_playing(game, tune))
  if rng.choice(tunes) is some(tune) { return [:play(tune), :play(tune)] }
  if rng.chance(0.2) { [:key(:space)] } else { List.filled(1 + rng.below(3), arrow) }
}

fn is_recruit(game: Game, id: Size) -> Bool {
  passenger = game.passengers[id]
  passenger.instrument is not none and not passenger.is_following and game.spare(id) > 0
}

fn is_worth_playing(game: Game, tune: Tune) -> Bool {
  has_new_ears = game.people_at(game.fiddler).any(id => not game.passengers[id].knows(tune))
  is_new = not game.set_list.any(played => played.tune == tune)
  game.missing_parts(tune).is_empty() and (has_new_ears or is_new)
}

fn keen_day(day: u32, take game: Game) -> Set<Event> {
  var referee = Referee.new(App.of(day, game)), rng = random.new(day)
  while not referee.app.game.is_over() { referee.give_all(keen_inputs(referee.app, edit rng)) }
  referee.events
}

test "a keen player meets every warning and every way for a tune to end, and is never misled" {
  set_time_limit(120s)
  var events = Set<Event>()
  for day in 1..=3 { events.add_all(keen_day(u32(day), Game.new(u32(day)))) }
  expect Event.all.all(event => event == :medley or events.has(event))
}

test "among seasoned musicians, a keen player gets as far as the Medley" {
  set_time_limit(120s)

  // It seldom gathers all four instruments, but it does on these days.
  day = u32(each(9, 10))
  expect keen_day(day, seasoned(day)).has(:medley)
}
