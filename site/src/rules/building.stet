// Plays a schedule through a policy, one whole tick at a time.
import ./controller { Car, Rider, direction }
import ./policy { CarName, Policy }
import ./scene { Cab, Place, Replay, Scene }
import ./schedule { Floor, Schedule }

// The cars start either side of the middle floor, and away from every home, so that ties are easy
// to stage and every way of parking shows.
pub const amber_start = 2
pub const jade_start = 6

type Building {
  tick: Int = 0,
  amber: Car = Car { name: :amber, floor: amber_start },
  jade: Car = Car { name: :jade, floor: jade_start },
  riders: List<Rider>,
  last_called: CarName? = none,
}

pub fn replay(policy: Policy, schedule: Schedule) -> Replay {
  var building = Building { riders: schedule.passengers.map(it => Rider { trip: it.trip }) }
  building.take_calls(policy)

  var scenes: List<Scene> = [building.scene()]
  while not building.is_at_rest(policy) {
    building.advance(policy)
    scenes.push(building.scene())
  }

  Replay { scenes }
}

fn Building.advance(edit self, policy: Policy) {
  drive(policy, edit @amber, edit @riders)
  drive(policy, edit @jade, edit @riders)
  @tick += 1
  @take_calls(policy)
}

// Gives each new call to a car, for good. Calls in the same tick go in alphabetical order.
fn Building.take_calls(edit self, policy: Policy) {
  for i in 0..@riders.size {
    trip = @riders[i].trip
    if @riders[i].stage is :expected and trip.tick <= @tick {
      car = controller.choose_car(policy, @amber, @jade, trip.from, @riders, @last_called)
      @riders[i].stage = :waiting(car)
      @last_called = car
    }
  }
}

// In one tick, a car either opens its doors or moves by at most one floor.
fn drive(policy: Policy, edit car: Car, edit riders: List<Rider>) {
  if car.target is none { car.target = controller.choose_stop(policy, car, riders) }
  target = car.target else {
    floor = step_toward(car.floor, controller.home(policy, car))
    car = Car { ..car, floor, is_open: false, heading: none }
    return
  }

  if car.floor == target or riders.any(it => controller.stops_on_the_way(policy, car, target, it)) {
    riders = riders.map(rider => at_open_doors(rider, car.name, car.floor))
    car = Car { ..car, is_open: true, target: none, has_worked: true }
  } else {
    heading = direction(car.floor, target)
    car = Car { ..car, floor: step_toward(car.floor, target), is_open: false, heading }
  }
}

fn step_toward(from: Floor, to: Floor) -> Floor {
  if to > from { from + 1 } else if to < from { from - 1 } else { from }
}

// Open doors let every passenger of that car in or out, whoever the car stopped for.
fn at_open_doors(rider: Rider, car: CarName, floor: Floor) -> Rider {
  if rider.stop_for(car) != floor { return rider }
  Rider { ..rider, stage: if rider.stage is :waiting(_) { :riding(car) } else { :delivered } }
}

fn Building.is_at_rest(self, policy: Policy) -> Bool {
  @riders.all(rider => rider.stage is :delivered)
    and is_parked(policy, @amber)
    and is_parked(policy, @jade)
}

fn is_parked(policy: Policy, car: Car) -> Bool {
  not car.is_open and car.floor == controller.home(policy, car)
}

fn Building.scene(self) -> Scene {
  Scene { amber: cab_of(@amber), jade: cab_of(@jade), places: @riders.map(place_of) }
}

fn cab_of(car: Car) -> Cab { Cab { floor: car.floor, is_open: car.is_open } }

// Which car has been given a call can't be seen until it picks the passenger up.
fn place_of(rider: Rider) -> Place {
  match rider.stage {
    :expected => :absent
    :waiting(_) => :waiting
    :riding(car) => :riding(car)
    :delivered => :delivered
  }
}
