import random
import ./game { Game, everyone_met, musician, staged }
import ./gig { gig_times }
import ./music { Instrument }
import ./timetable { Carriage, closing }
import ./travel { Errand, Travel }
import ./walking { Spot, all_spots }

// On day 1, C stands at Midford from minute 30 to 35, and at Crow from 45.
test "a musician can come only if they can finish their journey afterwards" {
  due = each(90, 91)
  game = staged(20, :c, [musician(:c, :midford, due)])
  expect game.offer(Gig { carriage: :c, at: 35 })?.musicians.size == Int(due == 91)
}

test "a stranger or a passenger with no instrument isn't asked" {
  able = musician(:c, :eastwick, 61)
  game = staged(20, :c, [
    Passenger { ..able, is_met: false },
    Passenger { ..able, instrument: none },
    able,
  ])
  expect game.offer(Gig { carriage: :c, at: 35 })?.musicians == [2]
}

test "there's no offer for a gig that's past, or out of the fiddler's reach" {
  game = staged(20, :c, [musician(:c, :eastwick, 200)])
  expect game.offer(Gig { carriage: :c, at: each(5, 20) }) is none
  expect staged(34, :c, []).offer(Gig { carriage: :f, at: 35 }) is none
}

test "the Medley is offered only if its drummer can stay all twelve minutes" {
  due = each(47, 48)
  band = Instrument.all.map(instrument => {
    musician(:c, :crow, if instrument == :drum { due } else { 200 }, instrument, [:medley, :jig])
  })

  tunes: List<Tune> = if due == 48 { [:jig, :medley] } else { [:jig] }
  expect staged(20, :c, band).offer(Gig { carriage: :c, at: 35 })?.tunes == tunes
}

test "someone in town counts from their return, if they have one" {
  // After a visit of 13 more minutes, they're back at minute 34, as the doors are about to close.
  (visit, errand_count, can_come) = each((13, 1, true), (14, 1, false), (13, 0, false))
  errands = List.filled(errand_count, Errand { to: :eastwick, slack: 0, visit: 0 })
  travel = Travel { whereabouts: :in_town(:midford), errands, visit }
  game = staged(20, :c, [Passenger { ..musician(:c, :eastwick, 61), travel }])
  expect game.offer(Gig { carriage: :c, at: 35 })?.musicians.size == Int(can_come)

  // The other train would make them late for the journey that they then begin.
  expect game.offer(Gig { carriage: :f, at: 35 })?.musicians.size == 0
}

// A plain version, which lets the musician's visit run out, and then leads them every way that
// they're willing to go. Returns how long they could stay at the gig, or none if they can't come.
fn plain_stay(game: Game, id: Size, gig: Gig) -> Int? {
  var travel = game.passengers[id].travel, back = game.now
  while travel.spot() is none and back < gig.at {
    travel = travel.after_minute(game.planner, back, none)
    back += 1
  }

  :traveling(start, journey) = travel.whereabouts else return none
  placed = Travel { whereabouts: :traveling(gig.spot(), journey) }
  var reached: List<Spot> = [start]
  for now in back..gig.at {
    reached = all_spots.filter(to => {
      reached.any(from => {
        Travel { whereabouts: :traveling(from, journey) }.can_afford(game.planner, now, to)
      })
    })
  }

  if reached.has(gig.spot()) { placed.minutes_to_spare(game.planner, gig.at) } else { none }
}

test "the offers agree with a plain search, at any time of day" {
  day = each(1..=12)
  var game = everyone_met(u32(day)), rng = random.new(day)
  game.pass_minute(:carriage(:c))
  for _ in 0..rng.below(closing - 20) { game.pass_minute(game.fiddler) }
  for at in gig_times(game.now) {
    gig = Gig { carriage: Carriage.all[rng.below(8)], at }
    offer = game.offer(gig) else continue
    var parts = List<(Tune, Instrument)>()
    for id, passenger in game.passengers {
      instrument = passenger.instrument else continue
      stay = plain_stay(game, id, gig)
      expect offer.musicians.has(id) == (stay is not none)
      for tune in Tune.all {
        if passenger.knows(tune) and stay is some(minutes) and minutes >= tune.minutes {
          parts.push((tune, instrument))
        }
      }
    }

    expect offer.tunes == Tune.all.filter(tune => tune.parts().all(part => parts.has((tune, part))))
  }
}
