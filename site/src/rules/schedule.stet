// What a player stages: a few passengers, each with a tick, a floor and a destination.
import json { Json }

pub const lobby = 1
pub const middle_floor = 4
pub const top_floor = 7
pub const last_call_tick = 11
pub const max_passengers = 6

pub type Floor = Int where lobby <= it <= top_floor
pub type CallTick = Int where 0 <= it <= last_call_tick

pub table Guest | title: Str {
  bea           | "Bea"
  cal           | "Cal"
  dot           | "Dot"
  eli           | "Eli"
  fay           | "Fay"
  gus           | "Gus"
}

pub fn Guest.initial(self) -> Text { @title.first_bytes(1) }

pub data Trip { tick: CallTick, from: Floor, to: Floor } where from != to
pub data Passenger { key guest: Guest, trip: Trip }

pub type Schedule { pub readonly passengers: List<Passenger> }
  claim @passengers.size <= max_passengers
  // Nobody is staged twice, and the passengers are in alphabetical order.
  // allow(slow-guard): there are at most six passengers.
  claim every later in 0..@passengers.size {
    every earlier in 0..later {
      Int(@passengers[earlier].guest) < Int(@passengers[later].guest)
    }
  }

pub Schedule is Json

pub fn Schedule.new() -> Schedule { Schedule { passengers: [] } }

// Gives the trips to the guests in order. Trips beyond the last guest are left out.
pub fn Schedule.of(trips: [Trip]) -> Schedule {
  count = min(trips.size, max_passengers)
  Schedule {
    passengers: List.filled_by(count, i => Passenger { guest: Guest.all[i], trip: trips[i] }),
  }
}

pub fn Schedule.size(self) -> Size { @passengers.size }

pub fn Schedule.trip_of(self, guest: Guest) -> Trip? {
  (try @passengers.first_where(passenger => passenger.guest == guest)).trip
}

// The first guest who isn't staged yet.
pub fn Schedule.free_guest(self) -> Guest? {
  Guest.all.first_where(guest => @trip_of(guest) is none)
}

// Stages a guest, in place of any trip that they had.
pub fn Schedule.put(edit self, guest: Guest, trip: Trip) {
  claim every other: Guest {
    @trip_of(other) == if other == guest { some(trip) } else { old @trip_of(other) }
  }

  @remove(guest)
  place = @passengers.find_where(other => Int(other.guest) > Int(guest)) else @passengers.size
  @passengers.insert(place, Passenger { guest, trip })
}

pub fn Schedule.remove(edit self, guest: Guest) {
  claim every other: Guest {
    @trip_of(other) == if other == guest { none } else { old @trip_of(other) }
  }

  place = @passengers.find_where(passenger => passenger.guest == guest) else return
  _ = @passengers.remove(place)
}

// Choosing the destination as the start turns the trip around, so that it still goes somewhere.
pub fn Trip.starting_on(self, floor: Floor) -> Trip {
  claim result.from == floor and result.tick == @tick

  Trip { tick: @tick, from: floor, to: if floor == @to { @from } else { @to } }
}

pub fn Trip.ending_on(self, floor: Floor) -> Trip {
  claim result.to == floor and result.tick == @tick

  Trip { tick: @tick, from: if floor == @from { @to } else { @from }, to: floor }
}

pub type Step = Int where it == -1 or it == 1

// Stepping one end of a trip never turns it around, as choosing a floor outright can.
pub fn Trip.start_stepped(self, step: Step) -> Trip {
  claim result.tick == @tick and result.to == @to and result.from == next_floor(@from, step, @to)

  @starting_on(next_floor(@from, step, @to))
}

pub fn Trip.end_stepped(self, step: Step) -> Trip {
  claim result.tick == @tick and result.from == @from and result.to == next_floor(@to, step, @from)

  @ending_on(next_floor(@to, step, @from))
}

// The nearest floor in a step's direction that isn't taken, or the same floor if there's none.
fn next_floor(floor: Floor, step: Step, taken: Floor) -> Floor {
  claim result == floor or (result != taken and (result - floor) * step > 0)
  claim every other in lobby..=top_floor {
    if other != taken and (other - floor) * step > 0 {
      result != floor and (other - result) * step >= 0
    }
  }

  Floor.of(if floor + step == taken { taken + step } else { floor + step }) else floor
}

pub fn trip(tick: CallTick, from: Floor, to: Floor) -> Trip {
  require from != to

  Trip { tick, from, to }
}
