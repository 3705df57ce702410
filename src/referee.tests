// Plays the game by its keys, and after each one checks what happened, and what the screen says of
// it. The game's rules are proved, so this looks at the keys and the words, which aren't.
import random
import ./app { App }
import ./game { Game, counts_if_played_out, everyone_met, seasoned }
import ./gig { plain_moves }
import ./music { Tune }
import ./passenger { Passenger }
import ./scene
import ./seating { carriage_seats }
import ./testing/window { Window, down, left, right, up, words_of }
import ./timetable { Carriage, Minute, Track, clock }
import ./walking { Spot, all_spots }

table Press | text: Str {
  up        | up
  down      | down
  right     | right
  left      | left
  enter     | "\r"
  space     | " "
  w         | "w"
  m         | "m"
  n         | "n"
  t         | "t"
  g         | "g"
  x         | "x"
  help      | "?"
}

type Input = key(Press) | play(Tune) | pause

// Things that a test can ask to have happened, so that it doesn't pass by doing nothing.
type Event =
  | applause
  | fell_apart
  | walked_out
  | tune_warning
  | left_behind
  | goodbye
  | own_stop
  | medley

type GigEvent = kept | missed | called_off | rebooked | lost_follower | offer_played

// What can come of pressing a key again after its warning.
type Rashness = step_lost_gig | tune_lost_gig | tune_overran | passed_newcomer | warned_again

type Referee {
  window: Window,
  events: Set<Event> = Set(),
  gig_events: Set<GigEvent> = Set(),
  rashness: Set<Rashness> = Set(),
  coins: Int = 0,
  // The last key, and what was said in answer to it.
  last_input: Input = :pause,
  last_answer: Text = "",
  // Whether the tune that's being played began in spite of a warning about a player, or the gig.
  is_doomed: Bool = false,
  is_gig_risked: Bool = false,
}

fn Referee.new(take app: App) -> Referee { Referee { window: Window.new(app) } }

// Stops at the end of the day, since Enter would then begin another.
fn Referee.give_all(edit self, inputs: [Input]) {
  for input in inputs {
    if not @window.app.game.is_over() { @give(input) }
  }
}

fn Referee.give(edit self, input: Input) {
  before = copy @window.app
  shown = @move_shown()
  heeded = if @is_same_key(input) { @window.words() } else { "" }
  match input {
    :key(press) => @window.press(press.text)
    :play(tune) => @window.press("{Int(tune) + 1}")
    :pause => @window.idle(200ms)
  }

  if before.page is :gigs and input is :key(:enter | :x) { return @check_booking(before, input) }

  // Messages stay up through a pause or a change of page, so only the new ones count.
  is_page_key =
    input is :key(:m | :n | :t | :g | :help) or (before.page is not :railway and input is :key(_))
  messages = copy @window.app.messages[
    if input is :pause or is_page_key { before.messages.size } else { 0 }..
  ]
  warning = if input is :pause { "" } else { @window.app.warning() else "" }
  said = messages.join(" ") + warning
  if is_page_key {
    expect @window.app.game.now == before.game.now and said == ""
    expect @window.app.game == before.game
  } else {
    check_move(before, @window.app, input, said)
    @check_arrow(before, input, heeded, said)
    @check_step(before.game, heeded)
    @check_followers(before, input, said)
    @check_start(before.game, input, said)
    @check_end(before.game, said)
    @check_gig_in_tune(before.game)
    check_medley_news(before.game, @window.app.game, messages)
    @check_gig(before.game, said)

    // No wait runs past the last minute for a move.
    if shown is some((_, last)) and before.game.now < last { expect @window.app.game.now <= last }
  }

  @check_screen()
  if input is not :pause {
    @last_input = input
    @last_answer = said
  }
}

// Says whether this is the last key again. In a carriage, ↑ and ↓ both lead to the one platform.
fn Referee.is_same_key(self, input: Input) -> Bool {
  are_doors = input is :key(:up | :down) and @last_input is :key(:up | :down)
  input is not :pause
    and (input == @last_input or (are_doors and @window.app.game.fiddler is :carriage(_)))
}

// Says whether a plain search finds a way to the booked gig, from this spot at that minute.
fn has_way_to_gig(game: Game, from: Spot, at: Minute) -> Bool {
  game.booking?.offer.gig is some(gig) and plain_moves(game.timetable(), from, at, gig) is not none
}

// An arrow whose warning is on the screen goes just when that says it will, and otherwise warns of
// a greater cost. With no such warning, it stops at the next person.
fn Referee.check_arrow(edit self, before: App, input: Input, heeded: Str, said: Str) {
  :key(:left | :right | :up | :down) = input else return
  has_gone = @window.app.game.fiddler != before.game.fiddler
  is_anyone_ahead = before.seating.taken(before.game.fiddler).any(((seat, _)) => {
    (input == :key(:left) and seat < before.seat) or (input == :key(:right) and seat > before.seat)
  })

  if heeded.contains("Press again to go anyway.") {
    expect has_gone
    if is_anyone_ahead { _ = @rashness.add(:passed_newcomer) }
  } else if heeded.contains("would end the tune.") or heeded.contains("from there.") {
    expect not has_gone and @window.app.seat == before.seat
    expect said.ends_with("Press again to go anyway.") and said != @last_answer
    _ = @rashness.add(:warned_again)
  } else if is_anyone_ahead {
    expect not has_gone and @window.app.seat != before.seat and said == ""
  }
}

// A step loses the gig just when the screen said that it would. `heeded` is what the screen said
// before a key was pressed again.
fn Referee.check_step(edit self, before: Game, heeded: Str) {
  game = @window.app.game
  if game.fiddler == before.fiddler { return }

  is_lost = has_way_to_gig(before, before.fiddler, before.now)
    and not has_way_to_gig(before, game.fiddler, game.now)
  is_named = ["You would miss", "You and ", "You, "].any(words => heeded.contains(words))
  expect is_lost == is_named
  expect is_lost == heeded.contains("would miss the gig from there. Press again to go anyway.")
  if is_lost { _ = @rashness.add(:step_lost_gig) }
}

// Each arrow leads where it points, and nothing else moves the fiddler.
fn check_move(before: App, after: App, input: Input, said: Str) {
  (game, to) = (before.game, after.game.fiddler)
  (timetable, minutes) = (game.timetable(), after.game.now - game.now)
  is_warned = said.ends_with("Press again to go anyway.")
  match input {
    :key(:left | :right) => {
      step = if input == :key(:right) { 1 } else { -1 }
      expect minutes == if to == game.fiddler { 0 } else { 1 }
      if to == game.fiddler and after.seat != before.seat {
        expect (after.seat - before.seat).sign() == step
      } else if game.fiddler is :carriage(own) {
        train = timetable.train(own, game.now)
        at = train.find(own) else panic("a carriage is in its own train")
        expect to == :carriage(if is_warned { own } else { train.get(at + step) else own })
        expect (said == "This is the end of the train.") == (train.get(at + step) is none)
      } else {
        expect to == game.fiddler
      }
    }
    :key(:up | :down) => {
      track: Track = if input == :key(:up) { :upper } else { :lower }
      exits: List<Spot> = match game.fiddler {
        :carriage(own) => [:platform(timetable.working(own, game.now).from)]
        :platform(station) => Carriage.all
          .filter(each => timetable.working(each, game.now).from == station)
          .filter(each => timetable.working(each, game.now).track == track)
          .map(each => Spot.carriage(each))
      }

      if game.now % 15 < 5 and not exits.is_empty() and not is_warned {
        expect exits.has(to) and minutes == 1
      } else {
        expect to == game.fiddler and minutes == 0
      }
    }
    else => {
      is_playing = game.performance is not none
      expect to == game.fiddler and match input {
        :key(:space) => minutes == 1
        :key(:w) => minutes >= 1
        :key(:enter) => {
          meets = not is_playing and before.beside() is some(id) and not game.passengers[id].is_met
          minutes == Int(meets)
        }
        :pause => minutes <= Int(is_playing and before.page is :railway)
        else => minutes == 0
      }
    }
  }
}

// Nobody joins unasked or leaves unannounced, and a move only loses those whom its warning named.
fn Referee.check_followers(edit self, before: App, input: Input, said: Str) {
  game = @window.app.game
  for id, was in before.game.passengers {
    (now, is_spoken_to) = (game.passengers[id], input == :key(:enter) and before.beside() == id)
    if now.is_met != was.is_met { expect is_spoken_to and said.contains("I'm {now.name}.") }
    has_joined = now.is_following and not was.is_following
    has_agreed = said.contains("{now.name}: “Lead on")
    has_come = before.game.promise_of(id)?.gig.at == game.now and game.is_here(id)
    expect has_joined == (has_agreed or (has_come and not was.is_following))
    if has_agreed { expect is_spoken_to and was.is_met }

    is_let_go = is_spoken_to and was.is_following and before.game.performance is none
    if is_let_go { expect not now.is_following }
    has_left = was.is_following and not now.is_following and not is_let_go
    expect has_left == said.contains("{now.name}: “I must go")
    if not has_left { continue }

    // A goodbye names the gig if their deadline would have let them come. Otherwise it only gives a
    // deadline that's still ahead, at a place that's still to be reached.
    is_for_gig = was.travel.can_afford(game.planner, game.now - 1, game.fiddler)
    if is_for_gig {
      gig = before.game.promise_of(id)?.gig else panic("only a promise could have stopped them")
      where_and_when = "{gig.carriage.letter()} at {clock(gig.at)}"
      expect said.contains("{now.name}: “I must go, to make the gig in {where_and_when}")
      _ = @gig_events.add(:lost_follower)
    } else if now.travel.whereabouts is :traveling(_, journey) {
      deadline = "{journey.to.title} by {clock(journey.due)}"
      expect game.now <= journey.due and said.contains("{now.name}: “I must go, to make {deadline}")
    } else {
      expect not said.contains("{now.name}: “I must go, to make")
      _ = @events.add(:own_stop)
    }

    if game.fiddler == before.game.fiddler {
      // Even a long wait only loses someone who had no time left when it began.
      expect before.game.spare(id) == 0
      _ = @events.add(:goodbye)
    } else {
      cost = if is_for_gig { "would miss the gig" } else { "would be late" }
      expect @last_answer.contains(now.name) and @last_answer.contains("{cost} from there.")
      _ = @events.add(:left_behind)
    }
  }
}

// Enter and x on the gig page either say what they did, or say why not and change nothing.
fn Referee.check_booking(edit self, before: App, input: Input) {
  game = @window.app.game
  expect game.now == before.game.now and game.passengers == before.game.passengers
  if @window.app.page is :gigs {
    expect game == before.game
      and @window.app.messages == before.messages
      and @window.app.snag is not none
  } else if input == :key(:x) {
    expect game.booking is none and before.game.performance is none
    _ = @gig_events.add(:called_off)
  } else {
    expect game.booking?.offer.gig == before.choice and before.game.performance is none
    for id, passenger in game.passengers {
      expect @window.app.messages[0].contains(passenger.name) == (game.promise_of(id) is not none)
    }

    if before.game.booking is not none { _ = @gig_events.add(:rebooked) }
  }

  @check_screen()
  @last_input = input
}

// No wait runs past a gig. All who promised are there, and the screen says whether the fiddler is.
fn Referee.check_gig(edit self, before: Game, said: Str) {
  game = @window.app.game
  ended = before.booking?.offer.gig.at == game.now
  is_there = ended and before.booking?.offer.gig.spot() == game.fiddler
  expect (game.booking is none) == (ended or before.booking is none)
  expect said.contains("come as promised") == is_there
  expect said.contains("You missed the gig") == (ended and not is_there)
  offer = before.booking?.offer else return
  if not ended { return }

  for id in offer.musicians {
    musician = game.passengers[id]
    expect musician.is_at(offer.gig.spot()) and musician.is_following == is_there
    if is_there { expect said.contains(musician.name) }
  }

  _ = @gig_events.add(if is_there { :kept } else { :missed })
}

// Returns the gig's row on the screen, or nothing if it has none.
fn Referee.gig_row(self) -> Text {
  @window.screen.lines().first_where(line => line.starts_with("Gig: ")) else ""
}

// Reads the next move, and the last minute for it, from the screen.
fn Referee.move_shown(self) -> (Spot, Minute)? {
  row = @gig_row()
  to = try all_spots.first_where(spot => match spot {
    :platform(station) => row.contains("Get off at {station.title} by")
    :carriage(carriage) if @window.app.game.fiddler is :platform(_) =>
      row.contains("Board {carriage.letter()} by")
    :carriage(carriage) => row.contains("Walk through to {carriage.letter()} by")
  })

  var last = @window.app.game.now
  while not row.contains(" by {clock(last)}") { last += 1 }
  (to, last)
}

// The way that's shown is one that a plain search finds to have the fewest moves.
fn Referee.check_way(self) {
  (game, row) = (@window.app.game, @gig_row())
  expect row.is_empty() == (game.booking is none)
  gig = game.booking?.offer.gig else return
  fewest = plain_moves(game.timetable(), game.fiddler, game.now, gig)
  expect row.starts_with("Gig: {gig.carriage.letter()} at {clock(gig.at)}")
  expect row.contains("no longer") == (fewest is none)
    and row.contains("only stay") == (fewest == 0)
  if fewest is some(moves) and moves > 0 {
    (to, last) = @move_shown() else panic("no move is shown")
    expect plain_moves(game.timetable(), to, last + 1, gig) == moves - 1
  }
}

// Only a tune's own key begins it, and a second press overrides a warning.
fn Referee.check_start(edit self, before: Game, input: Input, said: Str) {
  if said.ends_with("Press again to play anyway.") { _ = @events.add(:tune_warning) }
  is_overriding = input == @last_input and @last_answer.ends_with("Press again to play anyway.")
  if before.performance is none and @window.app.game.performance is some(begun) {
    expect input == :play(begun.tune) and said == ""
    @is_doomed = is_overriding and @last_answer.contains(" can stay ")
    @is_gig_risked = is_overriding and @last_answer.contains("The {begun.tune.short_title} would")
    expect is_overriding == (@is_doomed or @is_gig_risked)
    expect @is_gig_risked == (clash_with_gig(before, begun.tune) != "")
  } else if input is :play(tune) {
    expect said != "" and not is_overriding
    if said.ends_with("Press again to play anyway.") {
      clash = clash_with_gig(before, tune)
      expect said.ends_with("{clash}Press again to play anyway.")
      expect said.contains(" would ") == (clash != "")
    }
  }
}

// Returns what a warning has to say of the gig, if this tune were to begin now.
fn clash_with_gig(game: Game, tune: Tune) -> Text {
  gig = game.booking?.offer.gig else return ""
  last_note = game.now + tune.minutes
  if game.fiddler == gig.spot() {
    if last_note > gig.at {
      return "The {tune.short_title} would still be playing at the gig. "
    }
  } else if has_way_to_gig(game, game.fiddler, game.now) {
    if last_note >= gig.at or not has_way_to_gig(game, game.fiddler, last_note) {
      return "The {tune.short_title} would make you miss the gig. "
    }
  }

  ""
}

// As a tune plays on, it only loses the gig or runs over it if the fiddler was told that it would.
fn Referee.check_gig_in_tune(edit self, before: Game) {
  game = @window.app.game
  gig = before.booking?.offer.gig else return
  if before.performance is none or game.fiddler != before.fiddler { return }

  if has_way_to_gig(before, game.fiddler, before.now)
      and not has_way_to_gig(before, game.fiddler, game.now) {
    expect @is_gig_risked
    _ = @rashness.add(:tune_lost_gig)
  } else if game.now == gig.at and game.fiddler == gig.spot() and game.performance is not none {
    expect @is_gig_risked
    _ = @rashness.add(:tune_overran)
  }
}

// A tune ends as was promised, and earns what NOTES.md says.
fn Referee.check_end(edit self, before: Game, said: Str) {
  game = @window.app.game
  has_ended = before.performance is not none and game.performance is none
  has_walked_out = has_ended and game.fiddler != before.fiddler
  has_counted = has_ended and not has_walked_out and not @is_doomed
  expect game.set_list.size == before.set_list.size + Int(has_counted)
  expect said.contains("Applause") == has_counted
  expect said.contains("falls apart") == (has_ended and not has_counted)
  expect said.contains("without you") == has_walked_out

  if has_walked_out {
    expect @last_answer.contains("Walking out would end the tune.")
    _ = @events.add(:walked_out)
  } else if has_counted and before.performance?.tune is some(tune) {
    learners = before.people_at(before.fiddler).count(id => {
      knows(game.passengers[id], tune) and not knows(before.passengers[id], tune)
    })

    is_first = not before.set_list.any(played => played.tune == tune)
    coins = tune.parts().size * (learners + if is_first { 10 } else { 0 })
    expect said.contains("the hat takes {coins} coin")
    @coins += coins
    _ = @events.add(if tune == :medley { :medley } else { :applause })
  } else if has_ended {
    _ = @events.add(:fell_apart)
  }
}

// The news names just those musicians who have been met, and have just gained the Medley.
fn check_medley_news(before: Game, after: Game, messages: [Text]) {
  news = messages.filter(message => message.ends_with(" can now play the Medley.")).join(" ")
  for id, now in after.passengers {
    is_new = knows(now, :medley) and not knows(before.passengers[id], :medley)
    expect news.contains(now.name) == (is_new and now.is_met and now.instrument is not none)
  }
}

fn knows(passenger: Passenger, tune: Tune) -> Bool {
  is_musician = passenger.instrument is not none
  passenger.tunes.has(tune)
    or (tune == :medley and is_musician and Set.of(passenger.tunes).size >= 5)
}

fn Referee.check_screen(self) {
  (game, lines) = (@window.app.game, @window.screen.lines())
  tunes = Set.of(game.set_list.map(played => played.tune)).size
  expect lines[0].contains(clock(game.now)) and lines[0].ends_with("♪ {tunes}/7  {@coins} coins")
  if @window.app.beside() is some(id) { expect game.is_here(id) }
  if game.is_over() or @window.app.page is not :railway { return }

  @check_way()

  // Every message can be read, however it's wrapped.
  words = @window.words()
  for message in @window.app.messages { expect words.contains(message) }
  if @window.app.warning() is some(warning) { expect words.contains(warning) }

  for id, passenger in game.passengers {
    row = lines[2 + scene.height..].first_where(line => is_row_of(line, passenger))
    if @window.app.beside() == id and passenger.is_met { expect row?.starts_with("▸") == true }
    if row is some(text) {
      expect passenger.is_met and game.is_here(id)
      check_row(text, passenger, game.spare(id))
    }
  }

  // A tune is offered just when it's new, would count if it began now, and would spare the gig.
  for tune in Tune.all {
    is_new = not game.set_list.any(played => played.tune == tune)
    is_offered = words.contains(" {Int(tune) + 1} for the {tune.short_title}")
    would_count = is_new and (counts_if_played_out(game, tune) catch _ { false })
    expect is_offered == (would_count and clash_with_gig(game, tune) == "")
  }
}

fn is_row_of(line: Str, passenger: Passenger) -> Bool {
  line.starts_with("  {passenger.name} ") or line.starts_with("▸ {passenger.name} ")
}

fn check_row(row: Str, passenger: Passenger, spare: Int) {
  :traveling(_, journey) = passenger.travel.whereabouts else panic("they're here")
  var words: List<Text> = [passenger.name]
  if passenger.instrument is some(instrument) { words.push(instrument.name) }
  words.append(Tune.all.filter(tune => knows(passenger, tune)).map(tune => Text(tune.short_title)))
  words.push("{journey.to.title} {clock(journey.due)}")
  words.push(if spare < 100 { "{spare}m" } else { "{spare / 60}h+" })
  if passenger.is_following { words.push("with you") }
  expect words_of(row.trim_prefix("▸")) == words.join(" ")
}

fn random_inputs(edit rng: random.Rng) -> List<Input> {
  choices: List<List<Input>> = [
    [:key(:up)],
    [:key(:down)],
    [:key(:right)],
    [:key(:left)],
    [:key(:enter)],
    [:key(:enter), :key(:enter)],
    [:key(:enter), :key(:enter), :key(:right)],
    [:key(:enter), :key(:enter), :key(:left)],
    [:key(:space)],
    [:key(:w)],
    [:play(:polka)],
    [:play(:air)],
    [:play(:jig), :play(:waltz), :play(:reel), :play(:march), :play(:medley)],
    [:key(:m)],
    [:key(:n)],
    [:key(:t)],
    [:key(:help)],
  ]
  choices[rng.below(choices.size)]
}

test "a whole day of random keys keeps every promise on the screen" {
  set_time_limit(120s)
  day = each(1..=6)
  var referee = Referee.new(App.new(u32(day))), rng = random.new(day)
  while not referee.window.app.game.is_over() {
    referee.give_all(random_inputs(edit rng) + [:pause])
  }
}

// Recruits whoever is at hand, and plays what it can. It's often rash, and sometimes random.
fn keen_inputs(app: App, edit rng: random.Rng) -> List<Input> {
  game = app.game
  if app.page is not :railway { return [:key(:space)] }
  if rng.chance(0.1) { return random_inputs(edit rng) }

  arrow = Input.key([Press.left, :right][rng.below(2)])
  door = Input.key([Press.up, :down][rng.below(2)])
  if game.fiddler is :platform(_) {
    return if rng.chance(0.8) { [door] } else { [:key(:w)] }
  }

  if game.performance is not none {
    if rng.chance(0.97) { return [:pause] }
    return [door] + List.filled(rng.below(12), Input.pause) + [door]
  }

  if app.beside() is some(id) and is_recruit(game, id) { return [:key(:enter)] }
  tunes = Tune.all.filter(tune => is_worth_playing(game, tune))
  if rng.choice(tunes) is some(tune) { return [:play(tune), :play(tune)] }
  if rng.chance(0.2) { [:key(:space)] } else { List.filled(1 + rng.below(3), arrow) }
}

fn is_recruit(game: Game, id: Size) -> Bool {
  passenger = game.passengers[id]
  passenger.instrument is not none and not passenger.is_following and game.spare(id) > 0
}

fn is_worth_playing(game: Game, tune: Tune) -> Bool {
  has_new_ears = game.people_at(game.fiddler).any(id => not game.passengers[id].knows(tune))
  is_new = not game.set_list.any(played => played.tune == tune)
  game.missing_parts(tune).is_empty() and (has_new_ears or is_new)
}

fn keen_day(day: u32, take game: Game) -> Set<Event> {
  var referee = Referee.new(App.of(day, game)), rng = random.new(day)
  while not referee.window.app.game.is_over() {
    referee.give_all(keen_inputs(referee.window.app, edit rng))
  }

  referee.events
}

test "a keen player meets every warning and every way for a tune to end, and is never misled" {
  set_time_limit(120s)
  var events = Set<Event>()
  for day in 1..=3 { events.add_all(keen_day(u32(day), Game.new(u32(day)))) }
  expect Event.all.all(event => event == :medley or events.has(event))
}

test "among seasoned musicians, a keen player gets as far as the Medley" {
  set_time_limit(120s)

  // It seldom gathers all four instruments, but it does on these days.
  day = u32(each(9, 10))
  expect keen_day(day, seasoned(day)).has(:medley)
}

// Returns the next key on the way to a spot that's a step away.
fn key_toward(app: App, to: Spot) -> Press {
  :carriage(carriage) = to else return :down
  (timetable, now) = (app.game.timetable(), app.game.now)
  goal = timetable.working(carriage, now)
  slot = match app.game.fiddler {
    :carriage(own) => timetable.working(own, now).slot
    :platform(_) => app.seat / carriage_seats
  }

  if slot != goal.slot {
    return if slot < goal.slot { :right } else { :left }
  }

  if goal.track is :upper { :up } else { :down }
}

// Opens the gig page, and books whichever gig a few arrows lead to. It may be refused.
fn Referee.book_any(edit self, edit rng: random.Rng) {
  arrows = List.filled_by(rng.below(6), _ => Input.key([Press.right, :up, :down][rng.below(3)]))
  @give_all([Input.key(:g)] + arrows + [Input.key(:enter)])
  if @window.app.page is :gigs { @give(:key(:space)) }
}

// Makes each move by the minute shown, and in between recruits, plays and waits as it likes.
fn Referee.go_to_gig(edit self, edit rng: random.Rng) {
  offer = @window.app.game.booking?.offer else return

  // If a new booking was refused, the old gig may already be out of reach.
  if @gig_row().contains("no longer") { return }
  while @window.app.game.booking is not none {
    game = @window.app.game
    if @move_shown() is some((to, last))
        and game.can_go_to(to)
        and (game.now == last or rng.chance(0.2)) {
      while @window.app.game.fiddler != to { @give(:key(key_toward(@window.app, to))) }
    } else {
      choices: List<Input> = [
        :key(:enter),
        :key(:space),
        :key(:w),
        :pause,
        :play(:polka),
        :play(:air),
      ]
      @give(choices[rng.below(choices.size)])
    }
  }

  expect @window.app.game.fiddler == offer.gig.spot()
  if @window.app.game.performance is none and rng.choice(offer.tunes) is some(tune) {
    @give(:play(tune))
    expect @window.app.game.performance?.tune == tune and @last_answer == ""
    _ = @gig_events.add(:offer_played)
  }
}

// Books gigs all day. It goes to some of them, and otherwise carries on as the keen player does.
fn gigging_day(day: u32) -> Set<GigEvent> {
  var referee = Referee.new(App.of(day, everyone_met(day))), rng = random.new(day)
  while not referee.window.app.game.is_over() {
    if referee.window.app.page is not :railway { referee.give(:key(:space)) }
    referee.book_any(edit rng)
    if rng.chance(0.5) { referee.go_to_gig(edit rng) }
    for _ in 0..rng.below(60) { referee.give_all(keen_inputs(referee.window.app, edit rng)) }
    if rng.chance(0.3) { referee.give_all([:key(:g), :key(:x)]) }
  }

  referee.gig_events
}

test "whoever promises comes, and a player who goes by the screen can play what was offered" {
  set_time_limit(120s)
  var events = Set<GigEvent>()
  for day in 1..=3 { events.add_all(gigging_day(u32(day))) }
  expect GigEvent.all.all(event => events.has(event))
}

// Presses an arrow until it leads somewhere or brings a warning, and then often presses it again.
// Any tune plays on in between.
fn Referee.try_step(edit self, edit rng: random.Rng) {
  arrow = Input.key([Press.left, :right, :up, :down][rng.below(4)])
  start = @window.app.game.fiddler
  for _ in 0..carriage_seats + 1 {
    if @window.app.game.fiddler == start and @window.app.warning() is none { @give_all([arrow]) }
  }

  while @window.app.warning() is not none and rng.chance(0.7) {
    if @window.app.is_playing() { @give_all(List.filled(rng.below(10), Input.pause)) }
    @give_all([arrow])
  }
}

// Makes for a gig, but recruits, plays and wanders on the way, until it's there or can't be.
fn Referee.stray_to_gig(edit self, edit rng: random.Rng) {
  while @window.app.game.booking is not none and not @gig_row().contains("no longer") {
    game = @window.app.game
    tunes = Tune.all.filter(tune => game.missing_parts(tune).is_empty())
    if rng.chance(0.3) {
      @try_step(edit rng)
    } else if @window.app.beside() is some(id)
        and is_recruit(game, id)
        and game.performance is none {
      @give(:key(:enter))
    } else if rng.chance(0.4) and rng.choice(tunes) is some(tune) {
      @give_all(List.filled(1 + rng.below(2), Input.play(tune)))
    } else if @move_shown() is some((to, _)) and game.can_go_to(to) and game.performance is none {
      while @window.app.game.fiddler != to { @give(:key(key_toward(@window.app, to))) }
    } else {
      @give(:key(if rng.chance(0.5) { :space } else { :w }))
    }
  }
}

fn rash_day(day: u32) -> Set<Rashness> {
  var referee = Referee.new(App.of(day, everyone_met(day))), rng = random.new(day)
  while not referee.window.app.game.is_over() {
    referee.book_any(edit rng)
    referee.stray_to_gig(edit rng)
    referee.give_all([:key(:space)])
  }

  referee.rashness
}

test "a player who strays on the way to a gig is told truly what each step and tune would cost" {
  set_time_limit(120s)
  var rashness = Set<Rashness>()

  // People seldom board between its two presses, but they do on day 40.
  for day in [1, 2, 3, 40] { rashness.add_all(rash_day(u32(day))) }
  expect Rashness.all.all(each => rashness.has(each))
}
