part of verdict

// Why no wrong theory is accepted. The build plays every policy on the probes, and finds that no
// two look alike for as long as the judge watches. That takes it a second or two, and the page
// nothing.

const probes_tell_all_apart: Bool = tell_all_apart(probes)

// The prover sees only a constant's value, so this can't say `are_decisive(probes)` itself. That
// follows from the line above and the claim of `tell_all_apart`.
pub proof fn probes_are_decisive() { claim probes_tell_all_apart }

pub type Footprint = List<List<Scene>>

pub spec fn are_told_apart(one: Policy, other: Policy, schedules: [ShortSchedule]) -> Bool {
  any schedule in schedules {
    any tick in 0..=last_short_tick { not rulebook.look_alike(one, other, schedule, tick) }
  }
}

spec fn are_decisive(schedules: [ShortSchedule]) -> Bool {
  every one: Policy {
    every other: Policy { one == other or are_told_apart(one, other, schedules) }
  }
}

fn tell_all_apart(schedules: [ShortSchedule]) -> Bool {
  claim if result { are_decisive(schedules) }

  var found = Set<Footprint>()
  spec var kept: [Footprint] = []
  policies = all_policies()
  for at, policy in policies {
    invariant kept.size == at and every i in 0..at {
      found.has(kept[i]) and is_footprint(kept[i], policies[i], schedules)
    }

    invariant every i in 0..at {
      every j in 0..at {
        i == j or are_told_apart(policies[i], policies[j], schedules)
      }
    }

    seen = footprint(policy, schedules)
    if found.has(seen) { return false }
    prove every i in 0..at {
      are_told_apart(policies[i], policy, schedules)
        and are_told_apart(policy, policies[i], schedules)
    } by {
      footprints_differ(policies[i], kept[i], policy, seen, schedules)
    }

    spec kept = kept + [seen]
    found.add(seen)
  }

  true
}

pub spec fn is_footprint(seen: Footprint, policy: Policy, schedules: [ShortSchedule]) -> Bool {
  seen.size == schedules.size and every i, schedule in schedules {
    seen[i].size == last_short_tick + 1 and every tick, scene in seen[i] {
      rulebook.shows(scene, rulebook.world_at(policy, schedule.passengers, tick))
    }
  }
}

// All that the judge can see of a policy.
pub fn footprint(policy: Policy, schedules: [ShortSchedule]) -> Footprint {
  claim is_footprint(result, policy, schedules)

  var seen = Footprint()
  for schedule in schedules {
    played = replay(policy, schedule)
    seen.push(List.filled_by(last_short_tick + 1, tick => copy played.at(tick)))
  }

  seen
}

pub proof fn footprints_differ(
  one: Policy,
  of_one: Footprint,
  other: Policy,
  of_other: Footprint,
  schedules: [ShortSchedule],
) {
  require is_footprint(of_one, one, schedules), is_footprint(of_other, other, schedules)
  require of_one != of_other
  claim are_told_apart(one, other, schedules) and are_told_apart(other, one, schedules)
}
