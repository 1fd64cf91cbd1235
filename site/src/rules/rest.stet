part of building

// The proof that a replay leaves nothing out by ending: once a building has come to rest, the
// rulebook would never move it again.

spec fn Building.world(self) -> World {
  World { amber: @amber, jade: @jade, riders: @riders, last_called: @last_called }
}

spec fn is_idle(policy: Policy, car: Car) -> Bool {
  car.target is none and not car.is_open and car.floor == rulebook.waiting_floor(policy, car)
}

spec fn is_still(policy: Policy, world: World, tick: Int) -> Bool {
  is_idle(policy, world.amber)
    and is_idle(policy, world.jade)
    and every rider in world.riders { rider.stage == :delivered and rider.trip.tick <= tick }
}

proof fn nobody_calls(policy: Policy, world: World, tick: Int, count: Int) {
  require 0 <= count <= world.riders.size
  require every rider in world.riders { rider.trip.tick < tick }
  claim rulebook.called(policy, world, tick, count) == world

  if count > 0 { nobody_calls(policy, world, tick, count - 1) }
}

proof fn stays_still(policy: Policy, passengers: [Passenger], scene: Scene, since: Int, tick: Int) {
  require 0 <= since <= tick
  require is_still(policy, world_at(policy, passengers, since), since)
  require shows(scene, world_at(policy, passengers, since))
  claim is_still(policy, world_at(policy, passengers, tick), tick)
  claim shows(scene, world_at(policy, passengers, tick))

  if tick > since {
    stays_still(policy, passengers, scene, since, tick - 1)
    one_more_tick(policy, world_at(policy, passengers, tick - 1), tick)
  }
}

proof fn one_more_tick(policy: Policy, world: World, tick: Int) {
  require is_still(policy, world, tick - 1)

  spec parked = World {
    ..world,
    amber: Car { ..world.amber, heading: none },
    jade: Car { ..world.jade, heading: none },
  }

  claim rulebook.next_world(policy, world, tick) == parked

  prove rulebook.moved(policy, world.amber, world.riders) == parked.amber
  prove rulebook.all_served(world.riders, parked.amber) == world.riders
  prove rulebook.moved(policy, world.jade, world.riders) == parked.jade
  prove rulebook.all_served(world.riders, parked.jade) == world.riders
  nobody_calls(policy, parked, tick, world.riders.size)
}
