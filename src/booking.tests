// Who can come to a gig, and how their promise binds them.
import random
import ./app { App }
import ./game { Game, counts_if_played_out, everyone_met, staged, wait_until }
import ./gig { gig_times }
import ./music { Instrument }
import ./testing/samples { musician, opening, with_gig_in_f }
import ./testing/window { Window, down, up }
import ./timetable { Carriage, closing }
import ./travel { Errand, Travel }
import ./walking { Spot, all_spots }

// On day 1, C stands at Midford from minute 30 to 35, and at Crow from 45.
test "a musician can come only if they can finish their journey afterwards" {
  due = each(90, 91)
  game = staged(20, :c, [musician(:c, :midford, due)])
  expect game.offer(Gig { carriage: :c, at: 35 })?.musicians.size == Int(due == 91)
}

test "a stranger or a passenger with no instrument isn't asked" {
  able = musician(:c, :eastwick, 61)
  game = staged(20, :c, [
    Passenger { ..able, is_met: false },
    Passenger { ..able, instrument: none },
    able,
  ])
  expect game.offer(Gig { carriage: :c, at: 35 })?.musicians == [2]
}

test "there's no offer for a gig that's past, or out of the fiddler's reach" {
  game = staged(20, :c, [musician(:c, :eastwick, 200)])
  expect game.offer(Gig { carriage: :c, at: each(5, 20) }) is none
  expect staged(34, :c, []).offer(Gig { carriage: :f, at: 35 }) is none
}

test "the Medley is offered only if its drummer can stay all twelve minutes" {
  due = each(47, 48)
  band = Instrument.all.map(instrument => {
    musician(:c, :crow, if instrument == :drum { due } else { 200 }, instrument, [:medley, :jig])
  })

  tunes: List<Tune> = if due == 48 { [:jig, :medley] } else { [:jig] }
  expect staged(20, :c, band).offer(Gig { carriage: :c, at: 35 })?.tunes == tunes
}

test "someone in town counts from their return, if they have one" {
  // After a visit of 13 more minutes, they're back at minute 34, as the doors are about to close.
  (visit, errand_count, can_come) = each((13, 1, true), (14, 1, false), (13, 0, false))
  errands = List.filled(errand_count, Errand { to: :eastwick, slack: 0, visit: 0 })
  travel = Travel { whereabouts: :in_town(:midford), errands, visit }
  game = staged(20, :c, [Passenger { ..musician(:c, :eastwick, 61), travel }])
  expect game.offer(Gig { carriage: :c, at: 35 })?.musicians.size == Int(can_come)

  // The other train would make them late for the journey that they then begin.
  expect game.offer(Gig { carriage: :f, at: 35 })?.musicians.size == 0
}

// A plain version, which lets the musician's visit run out, and then leads them every way that
// they're willing to go. Returns how long they could stay at the gig, or none if they can't come.
fn plain_stay(game: Game, id: Size, gig: Gig) -> Int? {
  var travel = game.passengers[id].travel, back = game.now
  while travel.spot() is none and back < gig.at {
    travel = travel.after_minute(game.planner, back, none)
    back += 1
  }

  :traveling(start, journey) = travel.whereabouts else return none
  placed = Travel { whereabouts: :traveling(gig.spot(), journey) }
  var reached: List<Spot> = [start]
  for now in back..gig.at {
    reached = all_spots.filter(to => {
      reached.any(from => {
        Travel { whereabouts: :traveling(from, journey) }.can_afford(game.planner, now, to)
      })
    })
  }

  if reached.has(gig.spot()) { placed.minutes_to_spare(game.planner, gig.at) } else { none }
}

test "the offers agree with a plain search, at any time of day" {
  day = each(1..=12)
  var game = everyone_met(u32(day)), rng = random.new(day)
  game.pass_minute(:carriage(:c))
  for _ in 0..rng.below(closing - 20) { game.pass_minute(game.fiddler) }
  for at in gig_times(game.now) {
    gig = Gig { carriage: Carriage.all[rng.below(8)], at }
    offer = game.offer(gig) else continue
    var parts = List<(Tune, Instrument)>()
    for id, passenger in game.passengers {
      instrument = passenger.instrument else continue
      stay = plain_stay(game, id, gig)
      expect offer.musicians.has(id) == (stay is not none)
      for tune in Tune.all {
        if passenger.knows(tune) and stay is some(minutes) and minutes >= tune.minutes {
          parts.push((tune, instrument))
        }
      }
    }

    expect offer.tunes == Tune.all.filter(tune => tune.parts().all(part => parts.has((tune, part))))
  }
}

test "a musician who has promised rides past their stop, and follows the fiddler from the gig" {
  var game = staged(20, :c, [musician(:c, :midford, 100)])
  game.book(Gig { carriage: :c, at: 50 })
  wait_until(edit game, 49)
  expect game.booking is not none and game.followers().is_empty()
  wait_until(edit game, 50)
  expect game.booking is none and game.followers() == [0]
}

test "a musician changes trains for a gig that the fiddler misses, and then goes their own way" {
  var game = staged(20, :c, [musician(:c, :midford, 100)])
  game.book(Gig { carriage: :f, at: 35 })
  wait_until(edit game, 35)
  expect game.passengers[0].is_at(:carriage(:f)) and not game.passengers[0].is_following
  wait_until(edit game, 100)
  expect game.passengers[0].travel.whereabouts == :in_town(:midford)
}

test "a promise limits an invitation, a follower and a tune, until it's called off" {
  var game = staged(30, :c, [musician(:c, :eastwick, 200, :guitar, [:polka])])
  game.book(Gig { carriage: :f, at: 35 })
  expect game.spare(0) == 3 and game.early_leaver(:polka) == 0
  wait_until(edit game, 33)
  expect game.invite(0) fails :no_time
  expect game.can_come(0, :platform(:midford)) and not game.can_come(0, :carriage(:b))

  game.call_off()
  game.invite(0)
  expect counts_if_played_out(game, :polka)
}

test "in the gig's own carriage, a tune can run on through its minute" {
  var game = staged(33, :c, [musician(:c, :eastwick, 61, :guitar, [:polka])])
  game.book(Gig { carriage: :c, at: 35 })
  expect game.spare(0) == 27 and counts_if_played_out(game, :polka)
}

test "booking again frees those who can't come to the new gig" {
  var game = staged(20, :c, [musician(:c, :eastwick, 200), musician(:c, :crow, 46)])
  game.book(Gig { carriage: :b, at: 35 })
  expect game.booking?.offer.musicians == [0, 1]
  game.book(Gig { carriage: :f, at: 35 })
  expect game.booking?.offer.musicians == [0] and game.promise_of(1) is none
}

test "a refusal changes nothing" {
  var game = staged(20, :c, [musician(:c, :crow, 46, :guitar, [:polka])])
  expect game.call_off() fails :no_gig
  game.book(Gig { carriage: :c, at: 35 })
  before = copy game
  expect game.book(Gig { carriage: :f, at: 35 }) fails :nobody
  expect game.book(Gig { carriage: :c, at: 20 }) fails :out_of_reach
  expect game == before

  game.strike_up(:polka)
  expect game.book(Gig { carriage: :d, at: 35 }) fails :mid_tune
  expect game.call_off() fails :mid_tune
  expect game.booking == before.booking
}

test "someone who promises from town still comes back when the notebook says" {
  var window = Window.new(App.new(3), "\r{up}\r")
  window.wait_until("09:42")
  window.book("H", "11:15")
  expect window.note_on("Viv").starts_with("◆")
  expect window.note_on("Viv").ends_with("in Crow Jn until 11:03")
  window.wait_until("11:03")
  expect window.note_on("Viv").ends_with("Saltby 12:06 at Crow Jn")
  window.wait_until("11:15")
  expect window.note_on("Viv").ends_with("in H")
}

test "booking again drops the old gig, and keeps a musician out of town for the new one" {
  var window = with_gig_in_f(opening())
  window.book("C", "10:00")
  while window.time() < "10:00" {
    expect window.shows("Gig: C at 10:00, Eastwick. You need only stay here.")
    expect not window.shows("missed") and not window.note_on("Ali").contains("in Crow Jn")
    window.press(" ")
  }

  expect window.shows("Ali has come") and window.note_on("Ali").ends_with("in C")
  expect window.app.game.followers().map(id => window.app.game.passengers[id].name) == ["Ali"]

  var unbooked = opening()
  unbooked.wait_until("09:42")
  expect unbooked.note_on("Ali").contains("in Crow Jn")
}

test "a follower's time, the warnings and the goodbye all count the promise, and say so" {
  var window = opening()
  window.press("\r")
  expect window.shows("2h+ with you")
  window.book("F", "09:30")
  expect window.shows("31m with you")

  window.wait_until("09:14")
  window.press(down)
  expect window.shows("You and Ali would miss the gig from there. Press again to go anyway.")
  window.wait_until("09:24")
  window.press("2")
  expect window.shows("Ali can stay 4 minutes before leaving for the gig, and the Air takes 5.")
  expect window.long_waits("09:28") == "09:25 09:28"
  expect window.shows("Ali can't stay here any longer without missing the gig.")

  window.press(" ")
  expect window.shows("Ali: “I must go, to make the gig in F at 09:30.”")
  expect window.time() == "09:29" and window.shows("You can no longer make it.")
  window.press(" ")
  expect window.shows("You missed the gig") and window.note_on("Ali").ends_with("in F")
}

test "an invitation is accepted or refused in the gig's name" {
  var window = with_gig_in_f(opening())
  window.wait_until("09:27")
  window.press("\r")
  expect window.shows("“Lead on, as long as I can make the gig, and Crow Jn by 11:46.”")
  window.press("\r \r")
  expect window.shows("Ali: “Sorry, I can't stop. I'd miss the gig in F at 09:30.”")
}
