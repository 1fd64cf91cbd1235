// How much the player's experiments have ruled out.
import ./building { replay }
import ./policy { Policy }
import ./scene { first_difference }
import ./schedule { Schedule }

// The suspects that look just like the real policy on a schedule.
fn survivors(real: Policy, suspects: [Policy], schedule: Schedule) -> List<Policy> {
  // No experiment rules out the truth.
  claim if suspects.has(real) { result.has(real) }

  seen = replay(real, schedule)
  suspects.filter(suspect => first_difference(seen, replay(suspect, schedule)) is none)
}

// How many suspects there were at first, and then after each experiment.
pub fn suspects_left(real: Policy, suspects: [Policy], experiments: [Schedule]) -> List<Size> {
  claim result.size == experiments.size + 1
  claim if suspects.has(real) {
    every count in result { count >= 1 }
  }

  var left: List<Policy> = suspects, counts: List<Size> = [suspects.size]
  for schedule in experiments {
    left = survivors(real, left, schedule)
    counts.push(left.size)
  }

  counts
}
