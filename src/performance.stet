// A tune that's being played. People are named by their positions in the list of passengers.
import ./music { Tune }
import ./passenger { Passenger }
import ./timetable { Carriage, Minute, Timetable, closing }
import ./walking { Spot }

pub data Performance {
  tune: Tune,
  carriage: Carriage,
  started: Minute,
  // One for each of the tune's parts, in the same order.
  players: List<Size>,
  // Those who have been in the carriage since the first note.
  audience: List<Size>,
}

pub fn Performance.ends(self) -> Int { @started + @tune.minutes }

// Each part has a player of that instrument who knows the tune.
pub spec fn Performance.is_cast(self, passengers: [Passenger]) -> Bool {
  @players.size == @tune.parts().size and every part, id in @players {
    id < passengers.size
      and passengers[id].instrument == @tune.parts()[part]
      and passengers[id].knows(@tune)
  }
}

// The tune ends today, and each player could set off after its last note and still be on time.
pub spec fn Performance.can_finish(self, passengers: [Passenger], timetable: Timetable) -> Bool {
  @ends() <= closing and every id in @players {
    id < passengers.size and passengers[id].travel.is_on_course(timetable, @ends())
  }
}

// Says whether the fiddler and all the players are in the carriage where the tune began.
pub fn Performance.is_together(self, passengers: [Passenger], fiddler: Spot) -> Bool {
  claim result
    == (fiddler == :carriage(@carriage) and every id in @players {
      id < passengers.size
        and passengers[id].travel.whereabouts is :traveling(:carriage(carriage), _)
        and carriage == @carriage
    })

  fiddler == :carriage(@carriage) and @players.all(id => is_at(passengers, id, fiddler))
}

// Says whether the tune asks a passenger to stay, either to play it or to learn it.
pub fn Performance.holds(self, passengers: [Passenger], id: Size) -> Bool {
  @players.has(id) or (@audience.has(id) and not passengers[id].knows(@tune))
}

// Returns the performance after people have moved, or none if it has lost a part.
pub fn Performance.carried_on(self, passengers: [Passenger], fiddler: Spot) -> Performance? {
  if not @is_together(passengers, fiddler) { return none }
  Performance { ..self, audience: @audience.filter(id => is_at(passengers, id, fiddler)) }
}

// Teaches the tune to its audience at the last note, and returns its entry for the set list.
pub fn Performance.finish(self, edit passengers: List<Passenger>, now: Minute) -> Played {
  learners = @audience.filter(id => not passengers[id].knows(@tune))
  passengers = @taught_to(passengers)
  Played { tune: @tune, ended: now, players: @players, learners }
}

fn Performance.taught_to(self, passengers: [Passenger]) -> List<Passenger> {
  List.filled_by(passengers.size, id => {
    if @audience.has(id) { passengers[id].having_heard(@tune) } else { passengers[id] }
  })
}

fn is_at(passengers: [Passenger], id: Size, spot: Spot) -> Bool {
  id < passengers.size and passengers[id].is_at(spot)
}

// A tune that was played to the end. The learners are those who hadn't known it.
pub data Played { tune: Tune, ended: Minute, players: List<Size>, learners: List<Size> }
