// The state of the interface, and what the player can do to it.
import ./gig_page { Arrow }
import ./game { Game, GigRefusal }
import ./gig { Gig }
import ./music { Tune }
import ./news
import ./seating { Seating, carriage_seats, door_seat }
import ./timetable { Carriage, Station, Track, Working, leg_minutes }
import ./walking { Spot }
import ./warnings { Warning }

pub table Direction | step: Int {
  west              | -1
  east              | 1
}

pub type Page = railway | map | notebook | tunes | gigs | help

pub type App {
  pub readonly day: u32,
  pub readonly game: Game,
  pub readonly seating: Seating,
  // The seat that the fiddler is standing beside.
  pub readonly seat: Int,
  // What has happened since the last key. A warning isn't one of these, since it can lapse.
  pub readonly messages: List<Text>,
  pub readonly page: Page = :railway,
  // The gig that's chosen while that page is open, and why the last key there was refused.
  pub readonly choice: Gig? = none,
  pub readonly gig_refusal: GigRefusal? = none,
  // What the player was warned about at the last key, which may have lapsed since.
  warned: Warning? = none,
}
  // A warning about a tune is never out of date, since it's forgotten before the clock moves. The
  // two helpers that are left out only run within the other methods.
  claim if @warned is some(:play(_)) { @game.performance is none }
  claim every method except [pass_minute, try_step] {
    if @warned is some(:play(_)) { @game.now == old @game.now }
  }

  // Nothing but a tune's key gives that warning, or begins a tune.
  claim every method except [play] {
    (if @warned is some(:play(_)) { @warned == old @warned })
      and (if old @game.performance is none { @game.performance is none })
  }

  claim every method except [pass_minute, try_step] {
    if @game.fiddler != old @game.fiddler { was_warned(old @game, @game, old @warned) }
  }

// A step ends no tune, and loses no gig and no follower, unless a warning of that step said so.
spec fn was_warned(before: Game, after: Game, warned: Warning?) -> Bool {
  told = if warned is some(:step(to, cost)) and to == after.fiddler { some(cost) } else { none }
  is_gig_lost = before.can_make_gig(before.fiddler, before.now)
    and not before.can_make_gig(after.fiddler, before.now + 1)
  (before.performance is none or told?.ends_tune == true)
    and (not is_gig_lost or told?.loses_gig == true)
    and after.passengers.size == before.passengers.size
    and every id, passenger in before.passengers {
      if passenger.is_following and not after.passengers[id].is_following {
        told?.left_behind.has(id) == true
      }
    }
}

// The player has been warned of this step, and it still costs something, but no more than was said.
spec fn App.offers_step(self, to: Spot) -> Bool {
  cost = @game.cost_of(to)
  @warned is some(:step(spot, told))
    and spot == to
    and @game.can_go_to(to)
    and (cost.ends_tune or cost.loses_gig or cost.left_behind.size > 0)
    and (if cost.ends_tune { told.ends_tune })
    and (if cost.loses_gig { told.loses_gig })
    and every id in cost.left_behind { told.left_behind.has(id) }
}

pub fn App.new(day: u32) -> App { App { ..App.of(day, Game.new(day)), page: :help } }

pub fn App.of(day: u32, take game: Game) -> App {
  messages: List<Text> = ["Your day pass is good until 17:00. Press ↑ to board."]

  // On the platform, this is the door of the first train's rear carriage.
  seat = if game.fiddler is :platform(_) { 2 * carriage_seats + door_seat } else { door_seat }
  App { day, seating: Seating.new(game), game, seat, messages }
}

fn App.say(edit self, message: Str) { @messages.push(message) }

// Returns the warning that's on the screen, which is the last key's for as long as it holds.
fn App.shown_warning(self) -> Warning? {
  claim every to: Spot {
    if @offers_step(to) { result == @warned }
  }

  warned = try @warned
  if warned.still_holds(@game) { warned } else { none }
}

// Returns that warning in words.
pub fn App.warning(self) -> Text? { news.warning(@game, try @shown_warning()) }

// Returns the words only if they're about quitting, since a small terminal shows no others.
pub fn App.quit_warning(self) -> Text? {
  if @shown_warning() == Warning.quit { news.giving_up } else { none }
}

fn App.working(self, carriage: Carriage) -> Working {
  @game.timetable().working(carriage, @game.now)
}

// Returns the carriages that the fiddler can step into.
fn App.open_carriages(self) -> List<Carriage> {
  Carriage.all.filter(carriage => @game.can_go_to(:carriage(carriage)))
}

// Returns the passenger whom the fiddler is standing beside.
pub fn App.beside(self) -> Size? { @seating.sitter(@game.fiddler, @seat) }

fn App.pass_minute(edit self, to: Spot) {
  proved require @game.can_go_to(to)
  claim @game.fiddler == to and @game.passengers.size == old @game.passengers.size
  claim every id, was in old @game.passengers {
    if was.is_following and (old @game).can_come(id, to) { @game.passengers[id].is_following }
  }

  before = copy @game
  companion = @beside()
  is_staying = to == @game.fiddler
  @game.pass_minute(to)
  @seating.update(@game)

  // Someone who was standing may have found a seat, and the fiddler keeps them company.
  if is_staying and companion is some(id) and @game.is_here(id) {
    @seat = @seating.seat_of(id) else panic("everyone here has a seat")
  }

  if news.review(before, @game) is some(message) { @say(message) }
  if news.medley_news(before, @game) is some(message) { @say(message) }
  @messages.append(news.farewells(before, @game))
  if news.gig_news(before, @game) is some(message) { @say(message) }
  if news.announcement(@game) is some(message) { @say(message) }
}

// Forgets what the last key did, and returns the warning that was on the screen.
fn App.begin_turn(edit self) -> Warning? {
  claim result is none or result == old @warned

  shown = @shown_warning()
  @messages.clear()
  @warned = none
  shown
}

// Opens a page, or goes back to the railway if it's already open.
pub fn App.turn_to(edit self, page: Page) {
  @warned = none
  @page = if page == @page { :railway } else { page }
  @choice = if @page is :gigs { gig_page.first_choice(@game) } else { none }
  @gig_refusal = none
}

pub fn App.choose(edit self, arrow: Arrow) {
  @gig_refusal = none
  chosen = @choice else return
  @choice = gig_page.next_choice(@game, chosen, arrow) else chosen
}

fn App.refuse_gig(edit self, reason: GigRefusal) { @gig_refusal = reason }

// Books the chosen gig, and goes back to the railway.
pub fn App.book(edit self) {
  gig = @choice else return @refuse_gig(:out_of_reach)
  @game.book(gig) catch reason { return @refuse_gig(reason) }
  booked = @game.booking else panic("it was just booked")
  @messages = [news.promises(@game, booked.offer)]
  @turn_to(:railway)
}

pub fn App.call_off(edit self) {
  @game.call_off() catch reason { return @refuse_gig(reason) }
  @messages = ["The gig is off, and everybody is free."]
  @turn_to(:railway)
}

// Says whether to quit now. In the middle of a day, that takes a second press.
pub fn App.confirm_quit(edit self) -> Bool {
  claim @game == old @game and @day == old @day and @seat == old @seat
  claim result == (@game.now == 0 or @game.is_over() or (old self).quit_warning() is not none)
  claim result or @quit_warning() is not none

  shown = @begin_turn()
  @warned = warnings.before_quit(@game, shown)
  if @warned is none { return true }
  @page = :railway
  false
}

// After the last number, the days start again from 0.
pub fn App.next_day(self) -> App { App.of(@day +% 1, Game.new(@day +% 1)) }

// Walks to another spot, unless that would lose a tune, a follower or the gig, and the player
// hasn't been told.
fn App.try_step(edit self, to: Spot, shown: Warning?) -> Bool {
  proved require @game.can_go_to(to)
  claim if result { @game.fiddler == to } else { @game.fiddler == old @game.fiddler }
  claim if result { was_warned(old @game, @game, shown) }

  // A step is never held up without a word, or if it costs nothing.
  claim result or @warning() is not none
  claim result
    or (old self).is_playing()
    or ((old @game).can_make_gig(old @game.fiddler, old @game.now)
      and not (old @game).can_make_gig(to, old @game.now + 1))
    or any id, before in old @game.passengers {
      before.is_following and not (old @game).can_come(id, to)
    }

  @warned = warnings.before_step(@game, to, shown)
  if @warned is not none { return false }
  @pass_minute(to)
  true
}

// Returns the seats that are worth stopping at, in the order that a walk passes them.
fn App.stops(self, direction: Direction) -> List<Int> {
  var seats = @seating.taken(@game.fiddler).map(((seat, _)) => seat)
  if @game.fiddler is :platform(_) {
    seats.append(@open_carriages().map(each => @working(each).slot * carriage_seats + door_seat))
  }

  seats.sorted_by(seat => seat * direction.step)
}

// Walks to the next person or door, or else through the gangway. While there's a warning about the
// gangway, it passes anyone who has come in since.
pub fn App.walk(edit self, direction: Direction) {
  // A second press goes, wherever anyone is sitting.
  claim if (old self).neighbor(direction) is some(next)
      and (old self).offers_step(:carriage(next)) {
    @game.fiddler == :carriage(next)
  }

  shown = @begin_turn()
  neighbor = @neighbor(direction)
  is_second_press = neighbor is some(next) and shown is some(:step(to, _)) and to == :carriage(next)
  ahead = @stops(direction).first_where(seat => (seat - @seat) * direction.step > 0)
  if ahead is some(seat) and not is_second_press {
    @seat = seat
    return
  }

  if neighbor is some(next) {
    if not @try_step(:carriage(next), shown) { return }
    @seat = @stops(direction).first() else door_seat
  } else if @game.fiddler is :carriage(_) {
    @say("This is the end of the train.")
  }
}

fn App.neighbor(self, direction: Direction) -> Carriage? {
  :carriage(own) = @game.fiddler else return none
  @open_carriages()
    .first_where(other => @working(other).slot == @working(own).slot + direction.step)
}

// Steps off the train, or onto the nearest carriage on that track.
pub fn App.use_door(edit self, track: Track) {
  // A second press gets off.
  claim every station: Station {
    if old @game.fiddler is :carriage(_) and (old self).offers_step(:platform(station)) {
      @game.fiddler == :platform(station)
    }
  }

  shown = @begin_turn()
  match @game.fiddler {
    :carriage(own) => {
      working = @working(own)
      if not @game.can_go_to(:platform(working.from)) { return @say("The train is moving.") }
      if not @try_step(:platform(working.from), shown) { return }
      @seat = working.slot * carriage_seats + door_seat
    }
    :platform(_) => {
      nearest = @open_carriages()
        .filter(each => @working(each).track == track)
        .min_by(each => (@working(each).slot - @seat / carriage_seats).abs())
      carriage = nearest else return @say("There's no train on that side.")
      if not @try_step(:carriage(carriage), shown) { return }
      @seat = @stops(:east).min_by(seat => (seat - door_seat).abs()) else door_seat
    }
  }
}

// Meets a stranger, which takes a minute, or else invites or dismisses a musician.
pub fn App.talk(edit self) {
  _ = @begin_turn()
  id = @beside() else return @say("Walk up to someone first.")
  if @game.is_over() { return }
  if @is_playing() { return @say("Not in the middle of a tune.") }

  passenger = @game.passengers[id]
  if not passenger.is_met {
    @say(news.introduction(passenger))
    @game.meet(id)
    @pass_minute(@game.fiddler)
  } else if passenger.is_following {
    @say("{passenger.name}: “See you down the line.”")
    @game.dismiss(id)
  } else {
    @game.invite(id) catch refusal { return @say(news.invite_refusal(@game, id, refusal)) }
    @say(news.agreement(@game, id))
  }
}

pub fn App.play(edit self, tune: Tune) {
  // At a first press, a tune only begins if it can be finished.
  claim if old @game.performance is none and @game.performance is not none {
    @game.can_finish_tune() or old @warned == Warning.play(tune)
  }

  // Nor does it put the gig out of reach, or run past its minute.
  claim if old @game.performance is none and @game.performance is some(begun) {
    not @game.can_make_gig(@game.fiddler, @game.now)
      or @game.can_make_gig(@game.fiddler, begun.ends())
      or old @warned == Warning.play(tune)
  }

  // There's a warning for just those tunes, and any other press begins the tune.
  claim if (old @game).can_strike_up(tune) {
    is_costly =
      (old @game).early_leaver(tune) is not none or (old @game).gig_clash(tune) is not none
    if is_costly and old @warned != Warning.play(tune) {
      @warned == Warning.play(tune) and @game.performance is none and @warning() is not none
    } else {
      @warned is none and @game.performance?.tune == tune
    }
  } else {
    @warned is none
  }

  shown = @begin_turn()
  @page = :railway
  @warned = warnings.before_tune(@game, tune, shown)
  if @warned is not none { return }
  @game.strike_up(tune) catch reason { @say(news.tune_refusal(@game, tune, reason)) }
}

pub fn App.is_playing(self) -> Bool { @game.performance is not none and not @game.is_over() }

// Plays the next minute of the tune. The screen calls this by itself, so it keeps the messages.
pub fn App.play_on(edit self) {
  if @is_playing() { @pass_minute(@game.fiddler) }
}

pub fn App.wait(edit self) {
  claim @game.fiddler == old @game.fiddler and @warned is none

  _ = @begin_turn()
  if not @game.is_over() { @pass_minute(@game.fiddler) }
}

// Waits until the fiddler's train stops or starts, or until one comes in to the platform. It also
// stops a minute before a follower would have to go, at the last minute for a move toward the gig,
// and at the gig's own, which always brings a message.
pub fn App.wait_for_event(edit self) {
  @wait()
  while not @game.is_over() and not @is_worth_waking() {
    // The fiddler stays put, so there's no move to warn about.
    invariant @game.fiddler == old @game.fiddler

    @pass_minute(@game.fiddler)
  }

  @messages.append(news.last_call(@game, @restless()))
}

// Returns the followers who will leave in the next minute if the fiddler stays.
fn App.restless(self) -> List<Size> { @game.left_behind(@game.fiddler) }

fn App.is_worth_waking(self) -> Bool {
  not @messages.is_empty()
    or (@game.now % leg_minutes == 0 and not @open_carriages().is_empty())
    or not @restless().is_empty()
    or (@game.advice() is some(:move(_, last)) and last == @game.now)
}
