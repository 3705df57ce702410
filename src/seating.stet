// Where people sit within a carriage or stand on a platform. The rules don't depend on this.
import ./game { Game }
import ./timetable { slot_count }
import ./walking { Spot }

// Seats are numbered from the west, on alternate sides of the aisle. A platform is as long as four
// carriages, and is numbered in the same way. In a crowd, higher numbers are standing room.
pub const carriage_seats = 8
pub const door_seat = 3

pub fn seat_count(spot: Spot) -> Int {
  if spot is :platform(_) { carriage_seats * slot_count } else { carriage_seats }
}

pub type Seating { seats: Map<Size, (Spot, Int)> = Map() }

pub fn Seating.new(game: Game) -> Seating {
  var seating = Seating {}
  seating.update(game)
  seating
}

// Finds seats for those who have moved or are standing, and leaves the others where they are.
pub fn Seating.update(edit self, game: Game) {
  @seats.retain((id, (spot, seat)) => game.passengers[id].is_at(spot) and seat < seat_count(spot))
  for id, passenger in game.passengers {
    if passenger.travel.spot() is some(spot) and not @seats.has(id) {
      @seats[id] = (spot, @free_seat(spot, id))
    }
  }
}

// Each passenger has a favorite seat, so that people spread out.
fn Seating.free_seat(self, spot: Spot, id: Size) -> Int {
  count = seat_count(spot)
  var tries = 0
  loop {
    seat = if tries < count { (id * 5 + tries * 3) % count } else { tries }
    if @sitter(spot, seat) is none { return seat }
    tries += 1
  }
}

pub fn Seating.seat_of(self, id: Size) -> Int? { (try @seats.get(id)).1 }

pub fn Seating.sitter(self, spot: Spot, seat: Int) -> Size? {
  for id, place in @seats {
    if place == (spot, seat) { return id }
  }

  none
}

// Returns each taken seat and who has it, from west to east.
pub fn Seating.taken(self, spot: Spot) -> List<(Int, Size)> {
  @seats.filter_map((id, (at, seat)) => if at == spot { some((seat, id)) } else { none }).sorted()
}

test "everyone has a seat of their own, and keeps it until they move" (day: u32) {
  var game = Game.new(day), seating = Seating.new(game)
  for _ in 0..70 {
    before = copy seating
    game.pass_minute(game.fiddler)
    seating.update(game)
    for id, passenger in game.passengers {
      spot = passenger.travel.spot() else continue
      (_, seat) = seating.seats[id]
      expect seating.sitter(spot, seat) == id
      if before.seats.get(id) is some((was_at, had)) and was_at == spot and had < seat_count(spot) {
        expect had == seat
      }
    }
  }
}
