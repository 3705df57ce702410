// Walking, talking, waiting and playing, and what's said in answer to each.
import ./game { staged }
import ./passenger { Passenger }
import ./performance { Played }
import ./testing/samples { medley_app, musician, opening, polka_app }
import ./testing/window { Window, right }

fn App.walk_to_next_carriage(edit self, direction: Direction) {
  start = @game.now
  for _ in 0..20 {
    if @game.now == start { @walk(direction) }
  }
}

test "the aisle is free, and a door or a gangway takes a minute" {
  var app = App.new(1)
  app.use_door(:upper)
  expect app.game.fiddler == :carriage(:c) and app.game.now == 1
  app.walk_to_next_carriage(:east)
  expect app.game.fiddler == :carriage(:d) and app.game.now == 2
  app.walk_to_next_carriage(:east)
  expect app.game.now == 2 and app.messages == ["This is the end of the train."]
  app.use_door(:lower)
  expect app.game.fiddler == :platform(:saltby) and app.game.now == 3
}

test "there's no way onto an empty track, or off a moving train" {
  var app = App.new(1)
  app.use_door(:lower)
  expect app.messages == ["There's no train on that side."]
  app.use_door(:upper)
  app.wait_for_event()
  app.use_door(:lower)
  expect app.game.fiddler == :carriage(:c) and app.messages == ["The train is moving."]
}

test "a long wait aboard ends at each departure and arrival, with the guard's call" {
  var app = App.new(1)
  app.use_door(:upper)
  app.wait_for_event()
  expect app.game.now == 5
    and app.messages == ["Next stop Alder Jn, where we join up with A and B."]
  app.wait_for_event()
  expect app.game.now == 15 and app.messages == ["This is Alder Jn, where we join up with A and B."]
}

test "a long wait on a platform ends when the next train comes in" {
  var app = App.new(1)
  app.wait_for_event()
  expect app.game.now == 60
  expect news.position(app.game) == "On the platform at Saltby, next train leaves 10:00"
}

test "on an empty stretch of platform, a tune and Enter are both refused, and take no time" {
  var window = Window.new(App.new(2), "\r1")
  expect window.shows("There's no busking on the platform. Find a carriage.")
  window.press("\r")
  expect window.shows("Walk up to someone first.") and window.time() == "08:55"
}

fn App.walk_to(edit self, id: Size) {
  seat = @seating.seat_of(id) else panic("they aren't here")
  while @seat != seat {
    @walk(if seat < @seat { :west } else { :east })
  }
}

test "meeting someone takes a minute, the first time" {
  var app = App.new(1)
  app.use_door(:upper)
  id = app.game.people_at(app.game.fiddler)[0]
  app.walk_to(id)
  app.talk()
  expect app.game.passengers[id].is_met and app.game.now == 2
  expect app.messages[0].starts_with("“I'm {app.game.passengers[id].name}.")
  app.talk()
  expect app.game.now == 2
}

test "Enter invites a musician, and then lets them go" {
  var app = App.of(1, staged(20, :c, [musician(:c, :eastwick, 61)]))
  app.walk_to(0)
  app.talk()
  expect app.messages == ["Ada: “Lead on, as long as I can make Eastwick by 09:56.”"]
  expect app.game.followers() == [0]
  app.talk()
  expect app.game.followers().is_empty() and app.game.now == 20
}

test "a musician with no time left refuses an invitation, and gives their deadline" {
  var window = opening()
  window.press("{right}\r{right}\r\r")
  window.wait_until("09:29")
  expect window.shows("Joy guitar Polka Midford 09:31 0m with you")
  window.press("\r\r")
  expect window.shows("Joy: “Sorry, I can't stop. I need Midford by 09:31.”")
}

test "a long wait stops while a follower who has to go is still here" {
  var app = App.of(1, staged(30, :c, [musician(:c, :midford, 33)]))
  app.walk_to(0)
  app.talk()
  app.wait_for_event()
  expect app.game.now == 32 and app.game.followers() == [0]
  expect app.messages == ["Ada can't stay here any longer."]
}

test "a follower who has been kept company at their own stop says so as they go" {
  var app = App.of(1, staged(30, :c, [musician(:c, :midford, 33)]))
  app.walk_to(0)
  app.talk()
  app.use_door(:lower)
  app.wait_for_event()
  app.wait()
  expect app.game.now == 34 and app.game.passengers[0].travel.whereabouts == :in_town(:midford)
  expect app.messages == ["Ada: “I must go. This is my stop.”"]
}

test "a tune plays through to applause" {
  var app = polka_app(16, 31)
  app.play(:polka)
  for _ in 0..10 { app.play_on() }
  expect app.game.now == 20
  expect app.messages[0]
    == "Applause for the Polka! One listener has learned it, and the hat takes 11 coins."
}

test "a tune isn't interrupted, its number stays lit, and it earns nothing from the same ears" {
  var window = opening()
  window.press("21")
  expect window.shows("One tune at a time!") and window.lit_numbers() == "2"
  window.press("\r")
  expect window.shows("Not in the middle of a tune.")

  window.wait_until("09:02")
  window.press("2")
  window.wait_until("09:07")
  expect window.shows("Applause for the Air! Nobody new was listening, and the hat takes 0 coins.")
  expect window.shows("♪ 1/7 14 coins")
}

test "a tune that lacks parts says which" {
  var app = polka_app(16, 31)
  app.play(:jig)
  expect app.messages
    == ["You haven't met anyone here who can play the Jig on the whistle and the drum."]
}

fn App.play_through(edit self, tune: Tune) {
  @play(tune)
  while @is_playing() { @play_on() }
}

test "the Medley needs all four players, takes twelve minutes, and teaches a beginner" {
  var app = medley_app([Passenger { ..musician(:c, :eastwick, 61), name: "Eve" }])
  app.play(:medley)
  expect app.messages == ["You haven't met anyone here who can play the Medley on the drum."]

  app.play_through(:polka)
  expect app.messages == [
    "Applause for the Polka! 2 listeners have learned it, and the hat takes 12 coins.",
    "Dev can now play the Medley.",
    "Next stop Midford.",
  ]

  app.play_through(:medley)
  expect app.game.set_list[1]
    == Played { tune: :medley, ended: 32, players: [0, 1, 2, 3], learners: [4] }
  expect app.messages == [
    "This is Midford.",
    "Applause for the Medley! One listener has learned it, and the hat takes 44 coins.",
    "Eve can now play the Medley.",
  ]
}

test "the Medley is only announced for musicians who've been met, and have just gained it" {
  nearly = Passenger {
    ..musician(:c, :eastwick, 61, :cello, [:air, :jig, :waltz, :reel]),
    name: "Eve",
  }

  (listener, names) = each(
    (nearly, "Dev and Eve"),
    (Passenger { ..nearly, is_met: false }, "Dev"),
    (Passenger { ..nearly, instrument: none }, "Dev"),
    (Passenger { ..nearly, tunes: [:air, :jig, :waltz] }, "Dev"),
    (Passenger { ..nearly, tunes: [:air, :jig, :waltz, :polka] }, "Dev"),
    (Passenger { ..nearly, tunes: [:air, :jig, :waltz, :reel, :march] }, "Dev"),
    (Passenger { ..nearly, travel: musician(:d, :eastwick, 61).travel }, "Dev"),
  )
  var app = medley_app([listener])
  app.play_through(:polka)
  expect app.messages.filter(message => message.contains("Medley"))
    == ["{names} can now play the Medley."]
}

test "someone with no instrument isn't announced even after hearing the Medley itself" {
  var app = medley_app([Passenger { ..musician(:c, :eastwick, 61), instrument: none }])
  app.play_through(:polka)
  app.play_through(:medley)
  expect app.game.passengers[4].knows(:medley)
  expect not app.messages.any(message => message.contains("can now play"))
}
