// The state of the interface, and what the player can do to it.
import ./game { Game }
import ./news
import ./seating { Seating, carriage_seats, door_seat, seat_count }
import ./timetable { Carriage, Track, Working, leg_minutes, standing_minutes }
import ./walking { Spot }

pub table Direction | step: Int {
  west              | -1
  east              | 1
}

pub type App {
  pub readonly day: u32,
  pub readonly game: Game,
  pub readonly seating: Seating,
  // The seat that the fiddler is standing beside.
  pub readonly seat: Int,
  // What has happened since the last key.
  pub readonly messages: List<Text>,
}

pub fn App.new(day: u32) -> App {
  game = Game.new(day)
  messages: List<Text> = ["Your day pass is good until 17:00. Press ↑ to board."]
  App { day, seating: Seating.new(game), game, seat: 2 * carriage_seats + door_seat, messages }
}

fn App.say(edit self, message: Str) { @messages.push(message) }

fn App.working(self, carriage: Carriage) -> Working {
  @game.timetable().working(carriage, @game.now)
}

// Returns the carriages that the fiddler can step into.
fn App.open_carriages(self) -> List<Carriage> {
  Carriage.all.filter(carriage => @game.can_go_to(:carriage(carriage)))
}

// Returns the passenger whom the fiddler is standing beside.
pub fn App.beside(self) -> Size? { @seating.sitter(@game.fiddler, @seat) }

fn App.pass_minute(edit self, to: Spot) {
  companion = @beside()
  is_staying = to == @game.fiddler
  @game.pass_minute(to)
  @seating.update(@game)

  // Someone who was standing may have found a seat, and the fiddler keeps them company.
  if is_staying and companion is some(id) and @game.is_here(id) {
    @seat = @seating.seat_of(id) else panic("everyone here has a seat")
  }

  if news.announcement(@game) is some(message) { @say(message) }
}

// Returns the seats that are worth stopping at, in the order that a walk passes them.
fn App.stops(self, direction: Direction) -> List<Int> {
  var seats = @seating.taken(@game.fiddler).map(((seat, _)) => seat)
  if @game.fiddler is :platform(_) {
    seats.append(@open_carriages().map(each => @working(each).slot * carriage_seats + door_seat))
  }

  seats.sorted_by(seat => seat * direction.step)
}

// Walks to the next person or door, or else through the gangway.
pub fn App.walk(edit self, direction: Direction) {
  @messages.clear()
  if @stops(direction).first_where(seat => (seat - @seat) * direction.step > 0) is some(seat) {
    @seat = seat
    return
  }

  if @neighbor(direction) is some(next) {
    @pass_minute(:carriage(next))
    @seat = @stops(direction).first() else door_seat
  } else if @game.fiddler is :carriage(_) {
    @say("This is the end of the train.")
  }
}

fn App.neighbor(self, direction: Direction) -> Carriage? {
  :carriage(own) = @game.fiddler else return none
  @open_carriages()
    .first_where(other => @working(other).slot == @working(own).slot + direction.step)
}

// Steps off the train, or onto the nearest carriage on that track.
pub fn App.use_door(edit self, track: Track) {
  @messages.clear()
  match @game.fiddler {
    :carriage(own) => {
      working = @working(own)
      if not @game.can_go_to(:platform(working.from)) { return @say("The train is moving.") }
      @pass_minute(:platform(working.from))
      @seat = working.slot * carriage_seats + door_seat
    }
    :platform(_) => {
      nearest = @open_carriages()
        .filter(each => @working(each).track == track)
        .min_by(each => (@working(each).slot - @seat / carriage_seats).abs())
      carriage = nearest else return @say("There's no train on that side.")
      @pass_minute(:carriage(carriage))
      @seat = @stops(:east).min_by(seat => (seat - door_seat).abs()) else door_seat
    }
  }
}

// Meeting someone takes a minute.
pub fn App.talk(edit self) {
  @messages.clear()
  id = @beside() else return @say("Walk up to someone first.")
  if @game.is_over() { return }

  @say(news.introduction(@game.passengers[id]))
  if not @game.passengers[id].is_met {
    @game.meet(id)
    @pass_minute(@game.fiddler)
  }
}

pub fn App.wait(edit self) {
  @messages.clear()
  if not @game.is_over() { @pass_minute(@game.fiddler) }
}

// Waits until the fiddler's train stops or starts, or until one comes in to the platform.
pub fn App.wait_for_train(edit self) {
  @wait()
  while not @game.is_over() and not @is_worth_waking() { @pass_minute(@game.fiddler) }
}

fn App.is_worth_waking(self) -> Bool {
  not @messages.is_empty() or (@game.now % leg_minutes == 0 and not @open_carriages().is_empty())
}
