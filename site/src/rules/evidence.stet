// How much the player's experiments have ruled out.
import ./building { replay }
import ./cases { Case }
import ./policy { Policy }
import ./rulebook
import ./scene { first_difference }
import ./schedule { Schedule }

// Nobody could tell the suspect from the real policy on this schedule, however long they watched.
pub spec fn fits(real: Policy, suspect: Policy, schedule: Schedule) -> Bool {
  opaque
  every tick: Size { rulebook.look_alike(real, suspect, schedule, tick) }
}

pub spec fn fits_all(real: Policy, suspect: Policy, experiments: [Schedule]) -> Bool {
  every schedule in experiments { fits(real, suspect, schedule) }
}

// What follows from a case's notebook. The page, the help and promises.stet all get it from
// `deduce`.
pub type Deductions {
  // The suspects that there were at first, and then after each experiment.
  pub readonly suspects_left: List<List<Policy>>,
  // The last of those, which fit the whole notebook.
  pub readonly fitting: List<Policy>,
}

pub fn deduce(case: Case, experiments: [Schedule]) -> Deductions {
  claim result.fitting
    == case.suspects().filter(suspect => fits_all(case.real, suspect, experiments))

  rounds = suspects_left(case.real, case.suspects(), experiments)
  Deductions { fitting: copy rounds[experiments.size], suspects_left: rounds }
}

// The suspects that look just like the real policy on a schedule.
pub fn survivors(real: Policy, suspects: [Policy], schedule: Schedule) -> List<Policy> {
  claim result == suspects.filter(suspect => fits(real, suspect, schedule))

  // No experiment rules out the truth.
  claim if suspects.has(real) { result.has(real) }

  seen = replay(real, schedule)
  var left = List<Policy>()
  for suspect in suspects {
    is_alike = first_difference(seen, replay(suspect, schedule)) is none
    prove is_alike == fits(real, suspect, schedule)
    if is_alike { left.push(suspect) }
  }

  left
}

// The suspects that there were at first, and then after each experiment.
pub fn suspects_left(
  real: Policy,
  suspects: [Policy],
  experiments: [Schedule],
) -> List<List<Policy>> {
  claim result.size == experiments.size + 1
  claim every done, left in result {
    left == suspects.filter(suspect => fits_all(real, suspect, experiments[..done]))
  }

  // The notebook never says that an experiment ruled out fewer than none, or that nothing fits.
  claim every done in 1..result.size { result[done].size <= result[done - 1].size }
  claim if suspects.has(real) {
    every left in result { left.has(real) }
  }

  var rounds: List<List<Policy>> = [suspects]
  for at, schedule in experiments {
    // Each round holds just the suspects that fit the experiments before it.
    invariant rounds.size == at + 1 and every done, left in rounds {
      left == suspects.filter(suspect => fits_all(real, suspect, experiments[..done]))
    }

    proof one_more_experiment(real, suspects, experiments, at)

    rounds.push(survivors(real, rounds[at], schedule))
  }

  rounds
}

pub proof fn one_more_experiment(
  real: Policy,
  suspects: [Policy],
  experiments: [Schedule],
  at: Int,
) {
  require 0 <= at < experiments.size

  spec before = suspects.filter(suspect => fits_all(real, suspect, experiments[..at]))
  claim before.filter(suspect => fits(real, suspect, experiments[at]))
    == suspects.filter(suspect => fits_all(real, suspect, experiments[..at + 1]))

  if suspects.last() is some(last) {
    one_more_experiment(real, suspects[..suspects.size - 1], experiments, at)
  }
}

// Two policies that have looked alike leave the same suspects, whichever of them is real.
pub proof fn same_suspects_left(
  one: Policy,
  other: Policy,
  suspects: [Policy],
  experiments: [Schedule],
) {
  require fits_all(one, other, experiments)
  claim suspects_left(one, suspects, experiments) == suspects_left(other, suspects, experiments)

  prove every done in 0..=experiments.size {
    suspects_left(one, suspects, experiments)[done]
      == suspects_left(other, suspects, experiments)[done]
  } by {
    filter_same(
      suspects,
      it => fits_all(one, it, experiments[..done]),
      it => fits_all(other, it, experiments[..done]),
    )
  }
}
