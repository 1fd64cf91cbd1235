// Judges a theory by how it behaves. The judge never compares cards: it can only reject a theory by
// producing a short schedule on which the theory and the real controller look different.
import ./building { replay }
import ./narration { Parting }
import ./policy { CarName, Policy, all_policies, copies }
import ./rulebook
import ./scene { Replay, Scene, first_difference }
import ./schedule { Schedule, trip }

part decisive
part overlooked

const max_short_passengers = 3
const last_short_tick = 8

pub type ShortSchedule = Schedule where it.size() <= max_short_passengers

pub data Counterexample { schedule: ShortSchedule, tick: Size }

pub type Verdict = accepted | rejected(Counterexample)

// These were picked by a greedy search, until no two policies behaved alike on all of them.
// decisive.stet shows that this is still so.
const probes: List<ShortSchedule> = [
  Schedule.of([trip(0, 5, 2)]),
  Schedule.of([trip(0, 2, 1)]),
  Schedule.of([trip(0, 4, 6)]),
  Schedule.of([trip(0, 3, 1), trip(0, 1, 6)]),
  Schedule.of([trip(0, 5, 4), trip(1, 7, 1)]),
  Schedule.of([trip(0, 3, 7), trip(2, 4, 2)]),
  Schedule.of([trip(0, 6, 2), trip(2, 4, 2)]),
  Schedule.of([trip(0, 6, 2), trip(0, 5, 6)]),
  Schedule.of([trip(0, 7, 5), trip(3, 6, 7)]),
  Schedule.of([trip(0, 2, 7), trip(0, 1, 2)]),
  Schedule.of([trip(0, 2, 1), trip(1, 2, 3)]),
  Schedule.of([trip(0, 6, 1), trip(0, 7, 1), trip(0, 7, 4)]),
  Schedule.of([trip(0, 2, 6), trip(1, 2, 3), trip(1, 5, 1)]),
  Schedule.of([trip(0, 7, 4), trip(1, 7, 3), trip(2, 5, 6)]),
  Schedule.of([trip(0, 4, 3), trip(5, 7, 5), trip(5, 1, 3)]),
  Schedule.of([trip(0, 3, 7), trip(0, 1, 3), trip(0, 2, 1)]),
  Schedule.of([trip(0, 4, 1), trip(0, 4, 1), trip(2, 6, 1)]),
  Schedule.of([trip(0, 2, 1), trip(1, 3, 4), trip(1, 4, 5)]),
  Schedule.of([trip(0, 6, 5), trip(1, 5, 7), trip(1, 6, 7)]),
  Schedule.of([trip(0, 5, 2), trip(3, 1, 4), trip(6, 3, 6)]),
  Schedule.of([trip(0, 2, 4), trip(1, 4, 2), trip(1, 1, 6)]),
  Schedule.of([trip(0, 6, 2), trip(1, 4, 5), trip(1, 7, 6)]),
  Schedule.of([trip(0, 6, 7), trip(0, 5, 2), trip(1, 3, 2)]),
]

// The judge's claims are in the rulebook's terms, and hold just as well of the replays on the page.
pub proof fn replays_show_each_difference(
  real: Policy,
  theory: Policy,
  schedule: Schedule,
  tick: Size,
) {
  claim (replay(real, schedule).at(tick) == replay(theory, schedule).at(tick))
    == rulebook.look_alike(real, theory, schedule, tick)
}

// The page pauses at the first difference, so that has to be the one that a rejection names.
spec fn parts_at(real: Policy, theory: Policy, shown: Counterexample) -> Bool {
  not rulebook.look_alike(real, theory, shown.schedule, shown.tick)
    and every earlier in 0..shown.tick {
      rulebook.look_alike(real, theory, shown.schedule, earlier)
    }
}

pub fn judge(real: Policy, theory: Policy) -> Verdict {
  claim terminates
  claim never panics
  claim match result {
    :rejected(shown) =>
      1 <= shown.schedule.size() <= 3 and shown.tick <= 8 and parts_at(real, theory, shown)
    :accepted => every probe in probes {
      every tick in 0..=last_short_tick { rulebook.look_alike(real, theory, probe, tick) }
    }
  }

  // A player who has found the real policy is never told that they're wrong.
  claim if theory == real { result is :accepted }

  // Nobody else is told that they're right. `probes_are_decisive` shows that the condition holds.
  claim if are_decisive(probes) and result is :accepted { theory == real }

  var best: Counterexample? = none
  for at, probe in probes {
    invariant if best is some(kept) { kept.tick <= 8 and parts_at(real, theory, kept) }
    invariant best is not none or every tried in probes[..at] {
      every tick in 0..=last_short_tick { rulebook.look_alike(real, theory, tried, tick) }
    }

    found = try_schedule(real, theory, probe) else continue

    // With fewer passengers the difference can come too late, and then they're all needed.
    simplest = simplify(real, theory, found)
    shown = if simplest.tick <= last_short_tick { simplest } else { found }
    if shown.tick > last_short_tick { continue }
    if best is some(kept) and kept.length() <= shown.length() { continue }
    best = shown
  }

  shown = best else return :accepted
  proof rulebook.needs_a_passenger(real, theory, shown.schedule, shown.tick)
  :rejected(shown)
}

// Fewer passengers are easier to follow, and after that an earlier difference is.
fn Counterexample.length(self) -> (Size, Size) { (@schedule.size(), @tick) }

fn try_schedule(real: Policy, theory: Policy, schedule: ShortSchedule) -> Counterexample? {
  claim match result {
    some(shown) => shown.schedule == schedule and parts_at(real, theory, shown)
    none => every tick: Size { rulebook.look_alike(real, theory, schedule, tick) }
  }

  tick = try first_difference(replay(real, schedule), replay(theory, schedule))
  Counterexample { schedule, tick }
}

// Sends home each passenger who isn't needed to show a difference.
fn simplify(real: Policy, theory: Policy, found: Counterexample) -> Counterexample {
  proved require parts_at(real, theory, found)
  claim parts_at(real, theory, result)

  var simplest = found
  for passenger in reverse found.schedule.passengers {
    var fewer: Schedule = simplest.schedule
    fewer.remove(passenger.guest)
    if try_schedule(real, theory, fewer) is some(simpler) { simplest = simpler }
  }

  simplest
}
