// Plays a schedule through a policy, one whole tick at a time.
import ./controller { Car, Rider, direction, distance }
import ./laws
import ./policy { CarName, Policy }
import ./rulebook { World, shows, world_at }
import ./scene { Cab, Place, Replay, Scene }
import ./schedule { Floor, Passenger, Schedule, last_call_tick }

part progress
part rest

// The cars start either side of the middle floor, and away from every home, so that ties are easy
// to stage and every way of parking shows.
const amber_start = 2
const jade_start = 6

type Building {
  tick: Int = 0,
  amber: Car = Car { name: :amber, floor: amber_start },
  jade: Car = Car { name: :jade, floor: jade_start },
  riders: List<Rider>,
  last_called: CarName? = none,
}
  claim @amber.name == :amber and @jade.name == :jade
  claim has_real_target(@amber, @riders) and has_real_target(@jade, @riders)

// This uses no clock and no chance, so the same policy and schedule always give the same replay.
pub fn replay(policy: Policy, schedule: Schedule) -> Replay {
  spec passengers = schedule.passengers

  // It shows just what the cards and the shared rules call for, at every tick. That includes all
  // the ticks after its last, so nothing would have moved if it had gone on.
  claim every tick: Size { shows(result.at(tick), world_at(policy, passengers, tick)) }

  // Nobody waits forever: the replay ends in time, and everyone has been delivered when it does.
  claim terminates
  claim never panics
  claim result.last_tick() <= laws.deadline
  claim every place in result.scenes[result.last_tick()].places { place == :delivered }

  // They get there by riding, from a start at which nobody is aboard.
  claim every place in result.scenes[0].places { place is :absent | :waiting }
  claim every tick, scene in result.scenes { laws.is_on_time(passengers, tick, scene) }
  claim every tick in 1..result.scenes.size {
    laws.follows(passengers, result.scenes[tick - 1], result.scenes[tick])
  }

  var building = Building { riders: schedule.passengers.map(it => Rider { trip: it.trip }) }
  building.take_calls(policy)

  var scenes: List<Scene> = [building.scene()]
  while not building.is_at_rest(policy) {
    invariant scenes.size == building.tick + 1 and scenes[building.tick] == building.scene()
    invariant building.world() == world_at(policy, passengers, building.tick)
    invariant every tick, scene in scenes { shows(scene, world_at(policy, passengers, tick)) }
    invariant building.is_playing(passengers) and building.has_taken_calls()
    invariant building.tick + building.ticks_left(policy) <= laws.deadline
    invariant every tick, scene in scenes { laws.is_on_time(passengers, tick, scene) }
    invariant every tick in 1..scenes.size {
      laws.follows(passengers, scenes[tick - 1], scenes[tick])
    }

    decreases building.ticks_left(policy)

    building.advance(policy)
    scenes.push(building.scene())
  }

  prove is_still(policy, building.world(), building.tick)
  prove every tick: Size {
    if tick >= building.tick { shows(building.scene(), world_at(policy, passengers, tick)) }
  } by {
    stays_still(policy, passengers, building.scene(), building.tick, tick)
  }

  Replay { scenes }
}

fn Building.advance(edit self, policy: Policy) {
  proved require @has_taken_calls() and not @is_at_rest(policy)
  claim @world() == rulebook.next_world(policy, old @world(), @tick)
  claim @tick == old @tick + 1 and @has_taken_calls()
  claim 0 <= @ticks_left(policy) < old @ticks_left(policy)
  claim @riders.size == old @riders.size
  claim every i, rider in old @riders {
    @riders[i].trip == rider.trip
      and laws.is_lawful_change(rider.trip, place_of(rider), place_of(@riders[i]), @scene())
  }

  claim laws.is_lawful_move(cab_of(old @amber), cab_of(@amber))
  claim laws.is_lawful_move(cab_of(old @jade), cab_of(@jade))

  drive(policy, edit @amber, edit @riders)
  drive(policy, edit @jade, edit @riders)
  @tick += 1
  @take_calls(policy)
}

// Gives each new call to a car, for good. Calls in the same tick go in alphabetical order.
fn Building.take_calls(edit self, policy: Policy) {
  proved require every rider in @riders { (rider.stage is :expected) == (@tick <= rider.trip.tick) }
  claim @world() == rulebook.called(policy, old @world(), @tick, @riders.size)
  claim @tick == old @tick and @amber == old @amber and @jade == old @jade
  claim @riders.size == old @riders.size and @riders.sum(stops_left) == old @riders.sum(stops_left)
  claim every i, rider in old @riders { is_called(rider, @riders[i], @tick) }

  for i in 0..@riders.size {
    invariant @world() == rulebook.called(policy, old @world(), @tick, i)

    trip = @riders[i].trip
    if @riders[i].stage is :expected and trip.tick <= @tick {
      car = controller.choose_car(policy, @amber, @jade, trip.from, @riders, @last_called)
      @riders[i].stage = :waiting(car)
      @last_called = car
    }
  }
}

// In one tick, a car either opens its doors or moves by at most one floor.
fn drive(policy: Policy, edit car: Car, edit riders: List<Rider>) {
  proved require has_real_target(car, riders)
  spec is_busy = any rider in old riders { rider.stop_for(old car.name) is not none }
  claim car == rulebook.moved(policy, old car, old riders)
  claim riders == rulebook.all_served(old riders, car)
  claim car.name == old car.name and has_real_target(car, riders)
  claim laws.is_lawful_move(cab_of(old car), cab_of(car))
  claim riders.size == old riders.size
  claim every i, rider in old riders {
    riders[i] == if car.is_open { at_open_doors(rider, car.name, car.floor) } else { rider }
  }

  claim if is_busy {
    effort(car, riders) < old effort(car, riders)
  } else {
    effort(car, riders) == old effort(car, riders)
  }

  claim if not is_busy {
    not car.is_open and ticks_to_park(policy, car) < max(1, old ticks_to_park(policy, car))
  }

  if car.target is none { car.target = controller.choose_stop(policy, car, riders) }
  target = car.target else {
    floor = step_toward(car.floor, controller.home(policy, car))
    car = Car { ..car, floor, is_open: false, heading: none }
    return
  }

  if car.floor == target or riders.any(it => controller.stops_on_the_way(policy, car, target, it)) {
    riders = riders.map(rider => at_open_doors(rider, car.name, car.floor))
    car = Car { ..car, is_open: true, target: none, has_worked: true }
  } else {
    heading = direction(car.floor, target)
    car = Car { ..car, floor: step_toward(car.floor, target), is_open: false, heading }
  }
}

fn step_toward(from: Floor, to: Floor) -> Floor {
  if to > from { from + 1 } else if to < from { from - 1 } else { from }
}

// Open doors let every passenger of that car in or out, whoever the car stopped for.
fn at_open_doors(rider: Rider, car: CarName, floor: Floor) -> Rider {
  if rider.stop_for(car) != floor { return rider }
  Rider { ..rider, stage: if rider.stage is :waiting(_) { :riding(car) } else { :delivered } }
}

fn Building.is_at_rest(self, policy: Policy) -> Bool {
  @riders.all(rider => rider.stage is :delivered)
    and is_parked(policy, @amber)
    and is_parked(policy, @jade)
}

fn is_parked(policy: Policy, car: Car) -> Bool {
  not car.is_open and car.floor == controller.home(policy, car)
}

fn Building.scene(self) -> Scene {
  Scene { amber: cab_of(@amber), jade: cab_of(@jade), places: @riders.map(place_of) }
}

fn cab_of(car: Car) -> Cab { Cab { floor: car.floor, is_open: car.is_open } }

// Which car has been given a call can't be seen until it picks the passenger up.
fn place_of(rider: Rider) -> Place {
  match rider.stage {
    :expected => :absent
    :waiting(_) => :waiting
    :riding(car) => :riding(car)
    :delivered => :delivered
  }
}
