part of verdict

// The inspector looks in the notebook first, so that a player is shown the evidence that they had.

spec fn can_serve(real: Policy, theory: Policy, schedule: Schedule) -> Bool {
  schedule.size() <= 3 and any tick in 0..=8 {
    rulebook.floors_differ(real, theory, schedule, tick)
      and every earlier in 0..tick { rulebook.look_alike(real, theory, schedule, earlier) }
  }
}

// All that the inspector sends back with a wrong theory.
pub data Rejection {
  theory: Policy,
  schedule: ShortSchedule,
  // The schedule's number in the notebook, if that's where the inspector found it.
  experiment: Size?,
  seen: Replay,
  expected: Replay,
  parting: Parting,
}

// A Verdict is the judge's, who knows nothing of the notebook. This is what the player is told.
pub type Reply = accepted | rejected(Rejection)

spec fn Rejection.counterexample(self) -> Counterexample {
  Counterexample { schedule: @schedule, tick: @parting.tick }
}

// The judge alone decides whether a theory is wrong. The notebook only changes how that's shown.
pub fn inspect(real: Policy, theory: Policy, experiments: [Schedule]) -> Reply {
  claim terminates
  claim never panics
  claim (result is :accepted) == (judge(real, theory) is :accepted)

  // Wherever its schedule comes from, a rejection is short and names the first difference.
  claim if result is :rejected(rejection) {
    shown = rejection.counterexample()
    1 <= shown.schedule.size() <= 3 and shown.tick <= 8 and parts_at(real, theory, shown)
  }

  // It has this theory's replay beside the real one, and its sentence is true of them.
  claim if result is :rejected(shown) {
    (tick, sentence) = (shown.parting.tick, shown.parting.sentence)
    shown.theory == theory
      and shown.seen == replay(real, shown.schedule)
      and shown.expected == replay(theory, shown.schedule)
      and narration.is_true_of(
        sentence,
        shown.schedule,
        shown.seen.at(tick),
        shown.expected.at(tick),
      )
  }

  // It's the first experiment that can serve, or else the judge's own rejection.
  claim if result is :rejected(shown) {
    match shown.experiment {
      some(number) => experiments.get(number - 1) == shown.schedule
        and rulebook.floors_differ(real, theory, shown.schedule, shown.parting.tick)
        and every earlier in experiments[..number - 1] { not can_serve(real, theory, earlier) }
      none => judge(real, theory) == :rejected(shown.counterexample())
        and every schedule in experiments { not can_serve(real, theory, schedule) }
    }
  }

  :rejected(fresh) = judge(real, theory) else return :accepted
  for at, schedule in experiments {
    if try_experiment(real, theory, schedule) is some(shown) {
      proof rulebook.needs_a_passenger(real, theory, schedule, shown.tick)
      return :rejected(write_up(real, theory, shown, at + 1))
    }
  }

  :rejected(write_up(real, theory, fresh, none))
}

fn write_up(real: Policy, theory: Policy, shown: Counterexample, experiment: Size?) -> Rejection {
  proved require parts_at(real, theory, shown)

  schedule = shown.schedule
  (seen, expected) = (replay(real, schedule), replay(theory, schedule))
  parting = narration.parting_at(schedule, seen, expected, shown.tick)
  Rejection { theory, schedule, experiment, seen, expected, parting }
}

// An experiment has to be as short and as plain as the judge's own schedules are. A sketch doesn't
// draw who boards which car, so it takes a car on the wrong floor.
fn try_experiment(real: Policy, theory: Policy, schedule: Schedule) -> Counterexample? {
  claim (result is not none) == can_serve(real, theory, schedule)
  claim if result is some(shown) {
    shown.schedule == schedule
      and shown.tick <= 8
      and parts_at(real, theory, shown)
      and rulebook.floors_differ(real, theory, schedule, shown.tick)
  }

  if schedule.size() > max_short_passengers { return none }
  shown = try try_schedule(real, theory, copy schedule)
  if shown.tick > last_short_tick { return none }
  (seen, expected) = (replay(real, schedule), replay(theory, schedule))
  is_plain = CarName.all.any(
    car => seen.at(shown.tick).cab(car).floor != expected.at(shown.tick).cab(car).floor
  )
  if is_plain { shown } else { none }
}
