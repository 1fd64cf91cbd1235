// Each habit is tried on a schedule whose outcome was worked out by hand from the card's words.
import ./schedule { Trip, trip }

// A car's floor at each tick, with a star where its doors are open.
fn path(policy: Policy, trips: [Trip], car: CarName) -> Text {
  cabs = replay(policy, Schedule.of(trips)).scenes.map(scene => scene.cab(car))
  cabs.map(cab => if cab.is_open { "{cab.floor}*" } else { "{cab.floor}" }).join(" ")
}

// The floors on which Amber opens, when it has the lower floors to itself.
fn amber_stops(policy: Policy, trips: [Trip]) -> List<Int> {
  scenes = replay(Policy { ..policy, dispatch: :zones }, Schedule.of(trips)).scenes
  scenes.filter(scene => scene.amber.is_open).map(scene => Int(scene.amber.floor))
}

// The initial of the car that carries each passenger.
fn carriers(policy: Policy, trips: [Trip]) -> Text {
  scenes = replay(policy, Schedule.of(trips)).scenes
  List
    .filled_by(trips.size, i => {
      if scenes.any(scene => scene.places[i] == :riding(:amber)) { "A" } else { "J" }
    })
    .join("")
}

test "with nobody staged, nothing moves" (policy: Policy) {
  expect path(policy, [], :amber) == "2" and path(policy, [], :jade) == "6"
}

test "a passenger appears, is fetched and is delivered" {
  trips = [trip(1, 3, 5)]
  expect path(Policy {}, trips, :amber) == "2 2 3 3* 4 5 5* 5"
  expect path(Policy {}, trips, :jade) == "6 6 6 6 6 6 6 6"

  riding = Place.riding(:amber)
  places = replay(Policy {}, Schedule.of(trips)).scenes.map(scene => scene.places[0])
  expect places == [:absent, :waiting, :waiting, riding, riding, riding, :delivered, :delivered]
}

test "each way of dispatching shares out the same calls differently" {
  // Amber has carried Bea up to 7 and is free again by tick 9, when three more call.
  trips = [trip(0, 2, 7), trip(9, 7, 1), trip(9, 3, 1), trip(9, 2, 1)]
  expect carriers(Policy { dispatch: :closest }, trips) == "AAJJ"
  expect carriers(Policy { dispatch: :least_busy }, trips) == "AAJA"
  expect carriers(Policy { dispatch: :take_turns }, trips) == "AJAJ"
  expect carriers(Policy { dispatch: :zones }, trips) == "AJAA"
}

test "the favorite takes a first call on the middle floor" (policy: Policy) {
  expect carriers(Policy { ..policy, favorite: :amber }, [trip(0, 4, 1)]) == "A"
  expect carriers(Policy { ..policy, favorite: :jade }, [trip(0, 4, 1)]) == "J"
}

test "a car that finishes its direction passes up a nearer stop behind it" {
  trips = [trip(0, 3, 7), trip(1, 2, 1)]
  expect amber_stops(Policy { momentum: :finishes }, trips) == [3, 7, 2, 1]
  expect amber_stops(Policy { momentum: :turns }, trips) == [3, 2, 1, 7]
}

test "a car forgets its direction once it has had nothing to do" {
  // Amber last went up, to 3. Later it's called to 4 and 2 at once, and the tie decides.
  trips = [trip(0, 2, 3), trip(8, 4, 5), trip(8, 2, 1)]
  policy = Policy { momentum: :finishes, stop_tie: :lower }
  expect amber_stops(policy, trips) == [2, 3, 2, 1, 4, 5]
}

test "a car keeps its direction through a stop on the way" {
  // Cal gets in on the way, and wants a floor that's nearer than Bea's, but behind the car.
  policy = Policy { dispatch: :zones, momentum: :finishes }
  expect amber_stops(policy, [trip(0, 2, 7), trip(2, 3, 1)]) == [2, 3, 7, 1]
  expect path(policy, [trip(0, 6, 1), trip(2, 5, 7)], :jade).starts_with("6 6* 5 5* 4 3 2 1 1* 2")
}

test "a trip home gives a car no direction" {
  // Amber is on 2 and on its way down to the lobby when it's called to 1 and 3, so the tie decides.
  trips = [trip(0, 2, 5), trip(8, 1, 2), trip(8, 3, 2)]
  expect amber_stops(Policy { momentum: :finishes, parking: :lobby }, trips)[..3] == [2, 5, 3]
}

test "a car keeps to the stop that it chose when a better one turns up behind it" (policy: Policy) {
  expect amber_stops(policy, [trip(0, 2, 7), trip(2, 1, 2)]) == [2, 7, 1, 2]
}

test "each priority picks a different stop" {
  // At tick 4 Amber is on 4, with stops on 6 (the oldest), 3, 1 and 2 (the newest).
  trips = [trip(0, 4, 6), trip(1, 3, 4), trip(1, 1, 4), trip(2, 2, 4)]
  express = Policy { on_the_way: :express }
  expect amber_stops(Policy { ..express, priority: :longest_wait }, trips)[..2] == [4, 6]
  expect amber_stops(Policy { ..express, priority: :nearest }, trips)[..2] == [4, 3]
  expect amber_stops(Policy { ..express, priority: :farthest }, trips)[..2] == [4, 1]
  expect amber_stops(Policy { ..express, priority: :newest }, trips)[..2] == [4, 2]
}

test "a tie between stops goes up or down, whatever the priority" (priority: policy.Priority) {
  trips = [trip(0, 1, 2), trip(0, 3, 2)]
  expect amber_stops(Policy { priority, stop_tie: :higher }, trips)[0] == 3
  expect amber_stops(Policy { priority, stop_tie: :lower }, trips)[0] == 1
}

test "on the way, a car stops for anyone, for those going its way, or for nobody" {
  // Amber has set out for 7 when Cal, who's going down, and Dot, who's going up, call.
  trips = [trip(0, 2, 7), trip(2, 3, 1), trip(2, 4, 5)]
  policy = Policy { priority: :longest_wait }
  expect amber_stops(Policy { ..policy, on_the_way: :anyone }, trips)[..3] == [2, 3, 4]
  expect amber_stops(Policy { ..policy, on_the_way: :same_way }, trips)[..4] == [2, 4, 5, 7]
  expect amber_stops(Policy { ..policy, on_the_way: :express }, trips)[..2] == [2, 7]
}

test "a car between stops opens for its passenger on that floor first" (policy: Policy) {
  expect amber_stops(policy, [trip(0, 1, 5), trip(0, 2, 5)])[0] == 2
}

test "each way of parking sends a car somewhere else, and leaves an unused car alone" {
  trips = [trip(0, 6, 5)]
  expect path(Policy { parking: :stays }, trips, :jade) == "6 6* 5 5* 5"
  expect path(Policy { parking: :lobby }, trips, :jade) == "6 6* 5 5* 4 3 2 1"
  expect path(Policy { parking: :middle }, trips, :jade) == "6 6* 5 5* 4"
  expect path(Policy { parking: :ends }, trips, :jade) == "6 6* 5 5* 6 7"
  expect path(Policy { parking: :ends }, trips, :amber) == "2 2 2 2 2 2"
  expect path(Policy { parking: :ends }, [trip(0, 2, 3)], :amber) == "2 2* 3 3* 2 1"
}

test "a call interrupts a car's trip home" {
  trips = [trip(0, 6, 5), trip(4, 5, 6)]
  expect path(Policy { parking: :lobby }, trips, :jade).starts_with("6 6* 5 5* 4 5 5* 6 6*")
}

test "a replay is the same every time, and ends with everyone delivered" (
  policy: Policy,
  trips: List<Trip>,
) {
  staged = Schedule.of(trips)
  first = replay(policy, staged)
  _ = replay(Policy {}, Schedule.of(trips.reversed()))
  expect replay(policy, staged) == first
  expect first.at(laws.deadline).places == List.filled(staged.size(), Place.delivered)
}

// Replay.at counts on this, when it compares a replay with a longer one.
test "nothing moves after a replay's last tick" (policy: Policy, trips: List<Trip>) {
  staged = Schedule.of(trips)
  played = replay(policy, staged)
  var building = Building { riders: staged.passengers.map(it => Rider { trip: it.trip }) }
  building.take_calls(policy)
  for tick in 1..=played.last_tick() + 10 {
    drive(policy, edit building.amber, edit building.riders)
    drive(policy, edit building.jade, edit building.riders)
    building.tick += 1
    building.take_calls(policy)
    expect building.scene() == played.at(tick)
  }
}

test "a car's load counts the people aboard" {
  expect carriers(Policy { dispatch: :least_busy }, [trip(0, 2, 7), trip(2, 1, 2)]) == "AJ"
}

test "only an express carries a passenger past their floor" {
  trips = [trip(0, 2, 7), trip(0, 2, 4)]
  policy = Policy { priority: :farthest }
  expect amber_stops(Policy { ..policy, on_the_way: :anyone }, trips) == [2, 4, 7]
  expect amber_stops(Policy { ..policy, on_the_way: :same_way }, trips) == [2, 4, 7]
  expect amber_stops(Policy { ..policy, on_the_way: :express }, trips) == [2, 7, 4]
}
