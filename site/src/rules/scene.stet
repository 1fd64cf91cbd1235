// What someone standing outside the glass sees at one tick. The towers and the timeline are drawn
// from scenes alone, and theories are judged by them, so nothing rests on what can't be seen.
import ./policy { CarName }
import ./schedule { Floor }

pub data Cab { floor: Floor, is_open: Bool }

pub type Place = absent | waiting | riding(CarName) | delivered

// `places` has an item for each of the schedule's passengers, in the same order.
pub data Scene { amber: Cab, jade: Cab, places: List<Place> }

pub fn Scene.cab(self, car: CarName) -> Cab {
  match car {
    :amber => @amber
    :jade => @jade
  }
}

// A scene for each tick, from tick 0 until everything has come to rest.
pub data Replay { scenes: List<Scene> } where scenes.size >= 1

pub fn Replay.last_tick(self) -> Size { @scenes.size - 1 }

// Nothing moves once a replay is over, so its last scene stands for every later tick.
pub fn Replay.at(self, tick: Size) -> read Scene { @scenes[min(tick, @last_tick())] }

// The first tick at which two replays look different, if they ever do.
pub fn first_difference(one: Replay, other: Replay) -> Size? {
  claim match result {
    some(tick) => one.at(tick) != other.at(tick)
      and every earlier in 0..tick { one.at(earlier) == other.at(earlier) }
    none => every tick: Size { one.at(tick) == other.at(tick) }
  }

  for tick in 0..=max(one.last_tick(), other.last_tick()) {
    if one.at(tick) != other.at(tick) { return tick }
  }

  none
}

// One passenger's trip, as far as it has been seen. `boarding` has the tick and the car.
pub data Journey { boarding: (Size, CarName)? = none, arrival: Size? = none }

pub fn Replay.journey(self, passenger: Size, until: Size) -> Journey {
  var journey = Journey {}
  for tick in 0..=min(until, @last_tick()) {
    match @scenes[tick].places[passenger] {
      :riding(car) if journey.boarding is none => journey.boarding = (tick, car)
      :delivered if journey.arrival is none => journey.arrival = tick
      else => {}
    }
  }

  journey
}
