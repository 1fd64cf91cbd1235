// Judges a theory by how it behaves. The judge never compares cards: it can only reject a theory by
// producing a short schedule on which the theory and the real controller look different.
import ./building { replay }
import ./policy { Policy }
import ./scene { first_difference }
import ./schedule { Schedule, trip }

const max_short_passengers = 3

pub type ShortSchedule = Schedule where it.size() <= max_short_passengers

pub data Counterexample { schedule: ShortSchedule, tick: Size }
pub type Verdict = accepted | rejected(Counterexample)

// These were picked by a greedy search, until no two policies behaved alike on all of them.
// verdict.tests checks that this is still so.
const probes: List<ShortSchedule> = [
  Schedule.of([trip(0, 5, 2)]),
  Schedule.of([trip(0, 2, 1)]),
  Schedule.of([trip(0, 4, 6)]),
  Schedule.of([trip(0, 3, 1), trip(0, 1, 6)]),
  Schedule.of([trip(0, 5, 4), trip(1, 7, 1)]),
  Schedule.of([trip(0, 3, 7), trip(2, 4, 2)]),
  Schedule.of([trip(0, 6, 2), trip(2, 4, 2)]),
  Schedule.of([trip(0, 6, 2), trip(0, 5, 6)]),
  Schedule.of([trip(0, 7, 5), trip(3, 6, 7)]),
  Schedule.of([trip(0, 2, 7), trip(0, 1, 2)]),
  Schedule.of([trip(0, 2, 1), trip(1, 2, 3)]),
  Schedule.of([trip(0, 6, 1), trip(0, 7, 1), trip(0, 7, 4)]),
  Schedule.of([trip(0, 2, 6), trip(1, 2, 3), trip(1, 5, 1)]),
  Schedule.of([trip(0, 7, 4), trip(1, 7, 3), trip(2, 5, 6)]),
  Schedule.of([trip(0, 4, 3), trip(5, 7, 5), trip(5, 1, 3)]),
  Schedule.of([trip(0, 3, 7), trip(0, 1, 3), trip(0, 2, 1)]),
  Schedule.of([trip(0, 4, 1), trip(0, 4, 1), trip(2, 6, 1)]),
  Schedule.of([trip(0, 2, 1), trip(1, 3, 4), trip(1, 4, 5)]),
  Schedule.of([trip(0, 6, 5), trip(1, 5, 7), trip(1, 6, 7)]),
  Schedule.of([trip(0, 5, 2), trip(3, 1, 4), trip(6, 3, 6)]),
  Schedule.of([trip(0, 2, 4), trip(1, 4, 2), trip(1, 1, 6)]),
  Schedule.of([trip(0, 6, 2), trip(1, 4, 5), trip(1, 7, 6)]),
  Schedule.of([trip(0, 6, 7), trip(0, 5, 2), trip(1, 3, 2)]),
]

spec fn looks_different(real: Policy, theory: Policy, schedule: Schedule, tick: Size) -> Bool {
  replay(real, schedule).at(tick) != replay(theory, schedule).at(tick)
}

pub fn judge(real: Policy, theory: Policy) -> Verdict {
  claim terminates
  claim never panics
  claim match result {
    :rejected(shown) =>
      shown.schedule.size() <= 3 and looks_different(real, theory, shown.schedule, shown.tick)
    :accepted => every probe in probes {
      every tick: Size { not looks_different(real, theory, probe, tick) }
    }
  }

  // A player who has found the real policy is never told that they're wrong.
  claim if theory == real { result is :accepted }

  var best: Counterexample? = none
  for probe in probes {
    found = simplify(real, theory, try_schedule(real, theory, probe) else continue)
    if best is some(kept) and kept.length() <= found.length() { continue }
    best = found
  }

  if best is some(shown) { :rejected(shown) } else { :accepted }
}

// Fewer passengers are easier to follow, and after that an earlier difference is.
fn Counterexample.length(self) -> (Size, Size) { (@schedule.size(), @tick) }

fn try_schedule(real: Policy, theory: Policy, schedule: ShortSchedule) -> Counterexample? {
  tick = try first_difference(replay(real, schedule), replay(theory, schedule))
  Counterexample { schedule, tick }
}

// Sends home each passenger who isn't needed to show a difference.
fn simplify(real: Policy, theory: Policy, found: Counterexample) -> Counterexample {
  proved require looks_different(real, theory, found.schedule, found.tick)
  claim looks_different(real, theory, result.schedule, result.tick)

  var simplest = found
  for passenger in reverse found.schedule.passengers {
    var fewer: Schedule = simplest.schedule
    fewer.remove(passenger.guest)
    if try_schedule(real, theory, fewer) is some(simpler) { simplest = simpler }
  }

  simplest
}
