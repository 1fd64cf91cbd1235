// Puts scenes into words.
import ./policy { CarName }
import ./scene { Cab, Place, Replay, Scene, first_difference }
import ./schedule { Passenger, Schedule }

// What happens at one tick, as in "Amber opens on 3. Bea boards Amber."
pub fn events(schedule: Schedule, replay: Replay, tick: Size) -> Text {
  now = replay.at(tick)
  before = replay.at(max(tick - 1, 0))
  var sentences = CarName.all.filter_map(car => car_event(car, before.cab(car), now.cab(car)))
  for i, passenger in schedule.passengers {
    if tick > 0 and before.places[i] == now.places[i] { continue }
    sentences.push(passenger_event(passenger, now.places[i]) else continue)
  }

  if sentences.is_empty() { "Nothing moves." } else { sentences.join(" ") }
}

fn car_event(car: CarName, before: Cab, now: Cab) -> Text? {
  if now.is_open { return "{car.title} opens on {now.floor}." }
  if now.floor > before.floor { return "{car.title} rises to {now.floor}." }
  if now.floor < before.floor { return "{car.title} sinks to {now.floor}." }
  none
}

fn passenger_event(passenger: Passenger, place: Place) -> Text? {
  name = passenger.guest.title
  match place {
    :absent => none
    :waiting => "{name} calls from {passenger.trip.from}."
    :riding(car) => "{name} boards {car.title}."
    :delivered => "{name} gets out."
  }
}

// All that a scene shows, for someone who can't see the tower.
pub fn describe(schedule: Schedule, scene: Scene) -> Text {
  var sentences = CarName.all.map(car => "{car.title} is {cab_state(scene.cab(car))}.")
  for i, passenger in schedule.passengers {
    if scene.places[i] != :absent {
      sentences.push("{passenger.guest.title} is {whereabouts(passenger, scene.places[i])}.")
    }
  }

  sentences.join(" ")
}

// Where a theory first parts from the real thing, and how. Only `parting_at` makes one, so the
// page never has the tick without the sentence.
pub type Parting { pub readonly tick: Size, pub readonly sentence: Text }

pub fn parting(schedule: Schedule, real: Replay, theory: Replay) -> Parting? {
  claim match result {
    some(parted) => first_difference(real, theory) == parted.tick
      and is_true_of(parted.sentence, schedule, real.at(parted.tick), theory.at(parted.tick))
    none => every tick: Size { real.at(tick) == theory.at(tick) }
  }

  parting_at(schedule, real, theory, try first_difference(real, theory))
}

// For a caller that already knows where the replays first differ.
pub fn parting_at(schedule: Schedule, real: Replay, theory: Replay, tick: Size) -> Parting {
  proved require real.at(tick) != theory.at(tick)
  proved require every earlier in 0..tick { real.at(earlier) == theory.at(earlier) }
  claim result.tick == tick
    and is_true_of(result.sentence, schedule, real.at(tick), theory.at(tick))

  sentence = contrast(schedule, real.at(tick), theory.at(tick))
    else panic("scenes that differ have a contrast")
  Parting { tick, sentence }
}

// The sentence names a car or a passenger that the scenes disagree about, and gives first what's
// real and then what the theory has.
pub spec fn is_true_of(sentence: Str, schedule: Schedule, real: Scene, theory: Scene) -> Bool {
  (any car: CarName {
    real.cab(car) != theory.cab(car)
      and sentence
        == "{car.title} is {cab_state(real.cab(car))}, but your theory has it {cab_state(theory.cab(car))}."
  })
    or any i, who in schedule.passengers {
      real.places.get(i) is some(seen)
        and theory.places.get(i) is some(expected)
        and seen != expected
        and sentence
          == "{who.guest.title} is {whereabouts(who, seen)}, but your theory has {who.guest.title} {whereabouts(who, expected)}."
    }
}

// One way in which the real scene differs from the theory's. It's none if they look alike.
fn contrast(schedule: Schedule, real: Scene, theory: Scene) -> Text? {
  require real.places.size == schedule.size() and theory.places.size == schedule.size()
  claim (result is none) == (real == theory)
  claim if result is some(sentence) { is_true_of(sentence, schedule, real, theory) }

  for car in CarName.all {
    (seen, expected) = (real.cab(car), theory.cab(car))
    if seen != expected {
      return "{car.title} is {cab_state(seen)}, but your theory has it {cab_state(expected)}."
    }
  }

  for i, passenger in schedule.passengers {
    (seen, expected) = (real.places[i], theory.places[i])
    if seen != expected {
      name = passenger.guest.title
      return "{name} is {whereabouts(passenger, seen)}, but your theory has {name} {whereabouts(passenger, expected)}."
    }
  }

  none
}

// The two halves of a contrast never say the same thing.
pub proof fn other_cabs_read_differently(one: Cab, other: Cab) {
  claim (cab_state(one) == cab_state(other)) == (one == other)
}

pub proof fn other_places_read_differently(passenger: Passenger, one: Place, other: Place) {
  claim (whereabouts(passenger, one) == whereabouts(passenger, other)) == (one == other)
}

fn cab_state(cab: Cab) -> Text {
  if cab.is_open { "open on {cab.floor}" } else { "shut on {cab.floor}" }
}

fn whereabouts(passenger: Passenger, place: Place) -> Text {
  match place {
    :absent => "not here yet"
    :waiting => "waiting on {passenger.trip.from}"
    :riding(car) => "in {car.title}"
    :delivered => "out on {passenger.trip.to}"
  }
}
