part of verdict

// The inspector looks in the notebook first, so that a player is shown the evidence that they had.

// The judge alone decides whether a theory is wrong. The notebook only changes how that's shown.
pub fn inspect(real: Policy, theory: Policy, experiments: [Schedule]) -> Verdict {
  :rejected(fresh) = judge(real, theory) else return :accepted
  for at, schedule in experiments {
    if try_experiment(real, theory, schedule) is some(shown) {
      return :rejected(Counterexample { ..shown, experiment: at + 1 })
    }
  }

  :rejected(fresh)
}

// An experiment has to be as short and as plain as the judge's own schedules are. A sketch doesn't
// draw who boards which car, so it takes a car on the wrong floor.
fn try_experiment(real: Policy, theory: Policy, schedule: Schedule) -> Counterexample? {
  if schedule.size() > max_short_passengers { return none }
  shown = try try_schedule(real, theory, copy schedule)
  if shown.tick > last_short_tick { return none }
  (seen, expected) = (replay(real, schedule), replay(theory, schedule))
  is_plain = CarName.all.any(
    car => seen.at(shown.tick).cab(car).floor != expected.at(shown.tick).cab(car).floor
  )
  if is_plain { shown } else { none }
}
