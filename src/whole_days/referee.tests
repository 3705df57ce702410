// Presses a player's keys, and after each one checks what happened, and what the screen says of it.
// The game's rules are proved, so this looks at the keys and the words, which aren't.
import ../app { App }
import ../game { Game }
import ../music { Tune }
import ../testing/window { Window, down, left, right, up }
import ../timetable { Carriage, Track, clock }
import ../walking { Spot }
import ./models { clash_with_gig, has_way_to_gig, knows }
import ./screen_checks { check_screen, move_shown }

pub table Press | text: Str {
  up            | up
  down          | down
  right         | right
  left          | left
  enter         | "\r"
  space         | " "
  w             | "w"
  m             | "m"
  n             | "n"
  t             | "t"
  g             | "g"
  x             | "x"
  help          | "?"
}

pub type Input = key(Press) | play(Tune) | pause

// The tests in players.tests that ask for events.
pub type Play = keen | seasoned | gigging | straying

// Things that a test asks to have happened, so that it doesn't pass by doing nothing.
pub table Event   | needed_by: Play {
  applause        | :keen
  fell_apart      | :keen
  walked_out      | :keen
  tune_warning    | :keen
  left_behind     | :keen
  goodbye         | :keen
  own_stop        | :keen
  medley          | :seasoned
  gig_kept        | :gigging
  gig_missed      | :gigging
  called_off      | :gigging
  rebooked        | :gigging
  goodbye_for_gig | :gigging
  offer_played    | :gigging
  step_lost_gig   | :straying
  tune_lost_gig   | :straying
  tune_overran    | :straying
  passed_newcomer | :straying
  warned_again    | :straying
}

pub fn missing_events(play: Play, seen: Set<Event>) -> List<Event> {
  Event.all.filter(event => event.needed_by == play and not seen.has(event))
}

pub type Referee {
  pub readonly window: Window,
  pub readonly events: Set<Event> = Set(),
  coins: Int = 0,
  // The key before the one that's being checked, and the game's reply to it.
  previous_input: Input = :pause,
  pub readonly previous_reply: Text = "",
  // Whether the tune that's being played began in spite of a warning about a player, or the gig.
  is_doomed: Bool = false,
  is_gig_risked: Bool = false,
}

pub fn Referee.new(take app: App) -> Referee { Referee { window: Window.new(app) } }

pub fn Referee.note(edit self, event: Event) { _ = @events.add(event) }

// Stops at the end of the day, since Enter would then begin another.
pub fn Referee.give_all(edit self, inputs: [Input]) {
  for input in inputs {
    if not @window.app.game.is_over() { @give(input) }
  }
}

pub fn Referee.give(edit self, input: Input) {
  before = copy @window.app
  next_move = move_shown(@window)

  // What the screen says as the same key is pressed again. For any other input, it's empty.
  screen_at_repeat = if @is_same_key(input) { @window.words() } else { "" }
  match input {
    :key(press) => @window.press(press.text)
    :play(tune) => @window.press("{Int(tune) + 1}")
    :pause => @window.idle(200ms)
  }

  if before.page is :gigs and input is :key(:enter | :x) { return @check_booking(before, input) }

  // The reply is the input's messages and its warning. Messages stay up through a pause or a change
  // of page, so only the new ones count.
  is_page_key =
    input is :key(:m | :n | :t | :g | :help) or (before.page is not :railway and input is :key(_))
  messages = copy @window.app.messages[
    if input is :pause or is_page_key { before.messages.size } else { 0 }..
  ]
  warning = if input is :pause { "" } else { @window.app.warning() else "" }
  reply = messages.join(" ") + warning
  if is_page_key {
    expect @window.app.game.now == before.game.now and reply == ""
    expect @window.app.game == before.game
  } else {
    check_place_and_time(before, @window.app, input, reply)
    @check_arrow_obeys_warning(before, input, screen_at_repeat, reply)
    @check_gig_lost_by_step(before.game, screen_at_repeat)
    @check_followers(before, input, reply)
    @check_tune_start(before.game, input, reply)
    @check_tune_end(before.game, reply)
    @check_gig_lost_by_tune(before.game)
    check_medley_news(before.game, @window.app.game, messages)
    @check_gig_outcome(before.game, reply)

    // No wait runs past the last minute for a move.
    if next_move is some((_, last)) and before.game.now < last {
      expect @window.app.game.now <= last
    }
  }

  check_screen(@window, @coins)
  if input is not :pause {
    @previous_input = input
    @previous_reply = reply
  }
}

// Says whether this is the previous key again. In a carriage, ↑ and ↓ both lead to the one
// platform.
fn Referee.is_same_key(self, input: Input) -> Bool {
  are_doors = input is :key(:up | :down) and @previous_input is :key(:up | :down)
  input is not :pause
    and (input == @previous_input or (are_doors and @window.app.game.fiddler is :carriage(_)))
}

// An arrow whose warning is on the screen goes just when that says it will, and otherwise warns of
// a greater cost. With no such warning, it stops at the next person.
fn Referee.check_arrow_obeys_warning(
  edit self,
  before: App,
  input: Input,
  screen_at_repeat: Str,
  reply: Str,
) {
  :key(:left | :right | :up | :down) = input else return
  has_gone = @window.app.game.fiddler != before.game.fiddler
  is_anyone_ahead = before.seating.taken(before.game.fiddler).any(((seat, _)) => {
    (input == :key(:left) and seat < before.seat) or (input == :key(:right) and seat > before.seat)
  })

  if screen_at_repeat.contains("Press again to go anyway.") {
    expect has_gone
    if is_anyone_ahead { @note(:passed_newcomer) }
  } else if screen_at_repeat.contains("would end the tune.")
      or screen_at_repeat.contains("from there.") {
    expect not has_gone and @window.app.seat == before.seat
    expect reply.ends_with("Press again to go anyway.") and reply != @previous_reply
    @note(:warned_again)
  } else if is_anyone_ahead {
    expect not has_gone and @window.app.seat != before.seat and reply == ""
  }
}

// A step loses the gig just when the screen said that it would.
fn Referee.check_gig_lost_by_step(edit self, before: Game, screen_at_repeat: Str) {
  game = @window.app.game
  if game.fiddler == before.fiddler { return }

  is_lost = has_way_to_gig(before, before.fiddler, before.now)
    and not has_way_to_gig(before, game.fiddler, game.now)
  is_named = ["You would miss", "You and ", "You, "].any(words => screen_at_repeat.contains(words))
  expect is_lost == is_named
  expect is_lost
    == screen_at_repeat.contains("would miss the gig from there. Press again to go anyway.")
  if is_lost { @note(:step_lost_gig) }
}

// Each arrow leads where it points, nothing else moves the fiddler, and each key takes its time.
fn check_place_and_time(before: App, after: App, input: Input, reply: Str) {
  (game, to) = (before.game, after.game.fiddler)
  (timetable, minutes) = (game.timetable(), after.game.now - game.now)
  is_warned = reply.ends_with("Press again to go anyway.")
  match input {
    :key(:left | :right) => {
      step = if input == :key(:right) { 1 } else { -1 }
      expect minutes == if to == game.fiddler { 0 } else { 1 }
      if to == game.fiddler and after.seat != before.seat {
        expect (after.seat - before.seat).sign() == step
      } else if game.fiddler is :carriage(own) {
        train = timetable.train(own, game.now)
        at = train.find(own) else panic("a carriage is in its own train")
        expect to == :carriage(if is_warned { own } else { train.get(at + step) else own })
        expect (reply == "This is the end of the train.") == (train.get(at + step) is none)
      } else {
        expect to == game.fiddler
      }
    }
    :key(:up | :down) => {
      track: Track = if input == :key(:up) { :upper } else { :lower }
      exits: List<Spot> = match game.fiddler {
        :carriage(own) => [:platform(timetable.working(own, game.now).from)]
        :platform(station) => Carriage.all
          .filter(each => timetable.working(each, game.now).from == station)
          .filter(each => timetable.working(each, game.now).track == track)
          .map(each => Spot.carriage(each))
      }

      if game.now % 15 < 5 and not exits.is_empty() and not is_warned {
        expect exits.has(to) and minutes == 1
      } else {
        expect to == game.fiddler and minutes == 0
      }
    }
    else => {
      is_playing = game.performance is not none
      expect to == game.fiddler and match input {
        :key(:space) => minutes == 1
        :key(:w) => minutes >= 1
        :key(:enter) => {
          meets = not is_playing and before.beside() is some(id) and not game.passengers[id].is_met
          minutes == Int(meets)
        }
        :pause => minutes <= Int(is_playing and before.page is :railway)
        else => minutes == 0
      }
    }
  }
}

// Nobody joins unasked or leaves unannounced, and a move only loses those whom its warning named.
fn Referee.check_followers(edit self, before: App, input: Input, reply: Str) {
  game = @window.app.game
  for id, was in before.game.passengers {
    (now, is_spoken_to) = (game.passengers[id], input == :key(:enter) and before.beside() == id)
    if now.is_met != was.is_met { expect is_spoken_to and reply.contains("I'm {now.name}.") }
    has_joined = now.is_following and not was.is_following
    has_agreed = reply.contains("{now.name}: “Lead on")
    has_come = before.game.promise_of(id)?.gig.at == game.now and game.is_here(id)
    expect has_joined == (has_agreed or (has_come and not was.is_following))
    if has_agreed { expect is_spoken_to and was.is_met }

    is_let_go = is_spoken_to and was.is_following and before.game.performance is none
    if is_let_go { expect not now.is_following }
    has_left = was.is_following and not now.is_following and not is_let_go
    expect has_left == reply.contains("{now.name}: “I must go")
    if not has_left { continue }

    // A goodbye names the gig if their deadline would have let them come. Otherwise it only gives a
    // deadline that's still ahead, at a place that's still to be reached.
    is_for_gig = was.travel.can_afford(game.planner, game.now - 1, game.fiddler)
    if is_for_gig {
      gig = before.game.promise_of(id)?.gig else panic("only a promise could have stopped them")
      where_and_when = "{gig.carriage.letter()} at {clock(gig.at)}"
      expect reply.contains("{now.name}: “I must go, to make the gig in {where_and_when}")
      @note(:goodbye_for_gig)
    } else if now.travel.whereabouts is :traveling(_, journey) {
      deadline = "{journey.to.title} by {clock(journey.due)}"
      expect game.now <= journey.due
        and reply.contains("{now.name}: “I must go, to make {deadline}")
    } else {
      expect not reply.contains("{now.name}: “I must go, to make")
      @note(:own_stop)
    }

    if game.fiddler == before.game.fiddler {
      // Even a long wait only loses someone who had no time left when it began.
      expect before.game.spare(id) == 0
      @note(:goodbye)
    } else {
      cost = if is_for_gig { "would miss the gig" } else { "would be late" }
      expect @previous_reply.contains(now.name) and @previous_reply.contains("{cost} from there.")
      @note(:left_behind)
    }
  }
}

// Enter and x on the gig page either say what they did, or say why not and change nothing.
fn Referee.check_booking(edit self, before: App, input: Input) {
  game = @window.app.game
  expect game.now == before.game.now and game.passengers == before.game.passengers
  if @window.app.page is :gigs {
    expect game == before.game
      and @window.app.messages == before.messages
      and @window.app.gig_refusal is not none
  } else if input == :key(:x) {
    expect game.booking is none and before.game.performance is none
    @note(:called_off)
  } else {
    expect game.booking?.offer.gig == before.choice and before.game.performance is none
    for id, passenger in game.passengers {
      expect @window.app.messages[0].contains(passenger.name) == (game.promise_of(id) is not none)
    }

    if before.game.booking is not none { @note(:rebooked) }
  }

  check_screen(@window, @coins)
  @previous_input = input
}

// No wait runs past a gig. All who promised are there, and the screen says whether the fiddler is.
fn Referee.check_gig_outcome(edit self, before: Game, reply: Str) {
  game = @window.app.game
  ended = before.booking?.offer.gig.at == game.now
  is_there = ended and before.booking?.offer.gig.spot() == game.fiddler
  expect (game.booking is none) == (ended or before.booking is none)
  expect reply.contains("come as promised") == is_there
  expect reply.contains("You missed the gig") == (ended and not is_there)
  offer = before.booking?.offer else return
  if not ended { return }

  for id in offer.musicians {
    musician = game.passengers[id]
    expect musician.is_at(offer.gig.spot()) and musician.is_following == is_there
    if is_there { expect reply.contains(musician.name) }
  }

  @note(if is_there { :gig_kept } else { :gig_missed })
}

// Only a tune's own key begins it, and a second press overrides a warning.
fn Referee.check_tune_start(edit self, before: Game, input: Input, reply: Str) {
  if reply.ends_with("Press again to play anyway.") { @note(:tune_warning) }
  is_overriding =
    input == @previous_input and @previous_reply.ends_with("Press again to play anyway.")
  if before.performance is none and @window.app.game.performance is some(begun) {
    expect input == :play(begun.tune) and reply == ""
    @is_doomed = is_overriding and @previous_reply.contains(" can stay ")
    @is_gig_risked =
      is_overriding and @previous_reply.contains("The {begun.tune.short_title} would")
    expect is_overriding == (@is_doomed or @is_gig_risked)
    expect @is_gig_risked == (clash_with_gig(before, begun.tune) != "")
  } else if input is :play(tune) {
    expect reply != "" and not is_overriding
    if reply.ends_with("Press again to play anyway.") {
      clash = clash_with_gig(before, tune)
      expect reply.ends_with("{clash}Press again to play anyway.")
      expect reply.contains(" would ") == (clash != "")
    }
  }
}

// As a tune plays on, it only loses the gig or runs over it if the fiddler was told that it would.
fn Referee.check_gig_lost_by_tune(edit self, before: Game) {
  game = @window.app.game
  gig = before.booking?.offer.gig else return
  if before.performance is none or game.fiddler != before.fiddler { return }

  if has_way_to_gig(before, game.fiddler, before.now)
      and not has_way_to_gig(before, game.fiddler, game.now) {
    expect @is_gig_risked
    @note(:tune_lost_gig)
  } else if game.now == gig.at and game.fiddler == gig.spot() and game.performance is not none {
    expect @is_gig_risked
    @note(:tune_overran)
  }
}

// A tune ends as was promised, and earns what NOTES.md says.
fn Referee.check_tune_end(edit self, before: Game, reply: Str) {
  game = @window.app.game
  has_ended = before.performance is not none and game.performance is none
  has_walked_out = has_ended and game.fiddler != before.fiddler
  has_counted = has_ended and not has_walked_out and not @is_doomed
  expect game.set_list.size == before.set_list.size + Int(has_counted)
  expect reply.contains("Applause") == has_counted
  expect reply.contains("falls apart") == (has_ended and not has_counted)
  expect reply.contains("without you") == has_walked_out

  if has_walked_out {
    expect @previous_reply.contains("Walking out would end the tune.")
    @note(:walked_out)
  } else if has_counted and before.performance?.tune is some(tune) {
    learners = before.people_at(before.fiddler).count(id => {
      knows(game.passengers[id], tune) and not knows(before.passengers[id], tune)
    })

    is_first = not before.set_list.any(played => played.tune == tune)
    coins = tune.parts().size * (learners + if is_first { 10 } else { 0 })
    expect reply.contains("the hat takes {coins} coin")
    @coins += coins
    @note(if tune == :medley { :medley } else { :applause })
  } else if has_ended {
    @note(:fell_apart)
  }
}

// The news names just those musicians who have been met, and have just gained the Medley.
fn check_medley_news(before: Game, after: Game, messages: [Text]) {
  news = messages.filter(message => message.ends_with(" can now play the Medley.")).join(" ")
  for id, now in after.passengers {
    is_new = knows(now, :medley) and not knows(before.passengers[id], :medley)
    expect news.contains(now.name) == (is_new and now.is_met and now.instrument is not none)
  }
}
