// Who stays to hear a tune, and who doesn't.
import random
import ./game { Game, everyone_met }
import ./gig { Gig, gig_times }
import ./walking { all_spots }

// Wanders, invites and books gigs all day, but plays nothing. Returns a checksum of where everyone
// was at each minute, and of who was following.
fn silent_day(day: u32) -> Int {
  var game = everyone_met(day), rng = random.new(day), sum = 0
  while not game.is_over() {
    if rng.choice(game.people_at(game.fiddler)) is some(id) and rng.chance(0.2) {
      game.invite(id) catch _ {}
    }

    if rng.chance(0.02) and rng.choice(gig_times(game.now)) is some(at) {
      game.book(Gig { carriage: Carriage.all[rng.below(8)], at }) catch _ {}
    }

    steps = all_spots.filter(spot => game.can_go_to(spot))
    game.pass_minute(if rng.chance(0.3) { steps[rng.below(steps.size)] } else { game.fiddler })
    for passenger in game.passengers {
      place = passenger.travel.spot()?.number() else all_spots.size
      sum = (sum * 37 + place * 2 + Int(passenger.is_following)) % 1_000_000_007
    }
  }

  sum
}

// These were recorded before listeners stayed for tunes.
test "a day with no tune goes as it always did" {
  expect [1, 2, 3, 4, 5].map(day => silent_day(u32(day)))
    == [237621474, 282297579, 493117139, 176118059, 205532791]
}
