import ./policy { CarName, Card, Question, all_policies, cards_for }
import ./scene { Scene }
import ./schedule { Trip }

// The judge accepts a theory that agrees on every probe, so this shows that it accepts no wrong
// one. The replays are cut short, which shows that some probe always differs by tick 8.
test "no two policies look alike on all of the probes" {
  set_time_limit(120s)
  var seen = Set<List<Scene>>()
  for candidate in all_policies() {
    seen.add(probes.flat_map(probe => {
      played = replay(candidate, probe)
      List.filled_by(9, tick => played.at(tick))
    }))
  }

  expect seen.size == 1536
}

test "a theory with one wrong card is rejected, early on a short schedule" (
  real: Policy,
  card: Card,
) {
  theory = real.playing(card)
  match judge(real, theory) {
    :accepted => expect theory == real
    :rejected(shown) => {
      expect 1 <= shown.schedule.size() <= 3 and shown.tick <= 8
      expect replay(real, shown.schedule).at(shown.tick)
        != replay(theory, shown.schedule).at(shown.tick)
    }
  }
}

// The judge could name a passenger alone, but a rejection's sketch has only the cars' paths.
fn is_rejected_by_a_floor(real: Policy, theory: Policy) -> Bool {
  :rejected(shown) = judge(real, theory) else return false
  (seen, expected) = (replay(real, shown.schedule), replay(theory, shown.schedule))
  CarName.all.any(
    car => seen.at(shown.tick).cab(car).floor != expected.at(shown.tick).cab(car).floor
  )
}

test "every theory that's one card out is rejected with a car on the wrong floor" {
  set_time_limit(120s)
  question = Question.all[each(0..Question.all.size)]
  for real in all_policies() {
    for card in cards_for(question) {
      expect card == real.card(question) or is_rejected_by_a_floor(real, real.playing(card))
    }
  }
}

test "any wrong theory is rejected with a car on the wrong floor" (real: Policy, theory: Policy) {
  expect is_rejected_by_a_floor(real, theory) == (theory != real)
}

test "a wrong idea about parking is shown with one passenger" {
  // Amber opens on 2, takes Bea to 1, opens at tick 3, and then does or doesn't leave.
  shown = Counterexample { schedule: Schedule.of([trip(0, 2, 1)]), tick: 4 }
  expect judge(Policy { parking: :middle }, Policy {}) == :rejected(shown)
}

test "passengers who play no part in the difference are dropped" {
  (real, theory) = (Policy { favorite: :jade }, Policy {})
  crowded = Schedule.of([trip(0, 4, 6), trip(1, 1, 2), trip(1, 7, 6)])
  found = try_schedule(real, theory, crowded) else panic("the favorite decides the first call")
  expect simplify(real, theory, found).schedule == Schedule.of([trip(0, 4, 6)])
}

test "the hardest theory to reject takes until tick 8" {
  // Amber is carrying Cal from 1 to 4 when it passes Dot, who's waiting on 3 to go up.
  real = Policy { dispatch: :zones, momentum: :finishes, on_the_way: :same_way }
  :rejected(shown) =
    judge(real, Policy { ..real, on_the_way: :express }) else panic("the theory is wrong")
  expect shown.schedule.passengers.map(it => it.trip) == [trip(3, 1, 4), trip(6, 3, 6)]
  expect shown.tick == 8
}

test "the one-passenger probes wouldn't be enough" { expect not tell_all_apart(probes[..3]) }

const hotel = Policy { favorite: :jade, parking: :middle }

// The number of the experiment that a rejection names, and its tick.
fn named(real: Policy, theory: Policy, notebook: [List<Trip>]) -> (Size, Size)? {
  experiments = notebook.map(trips => Schedule.of(trips))
  :rejected(shown) = inspect(real, theory, experiments) else {
    expect judge(real, theory) is :accepted
    return none
  }

  (schedule, tick) = (shown.schedule, shown.parting.tick)
  if shown.experiment is some(number) {
    expect schedule == experiments[number - 1] and theory != real
    return (number, tick)
  }

  expect judge(real, theory) == :rejected(Counterexample { schedule, tick })
  none
}

test "the first experiment that can serve is used, even if a later one parts sooner" {
  notebook: List<List<Trip>> = [[trip(0, 2, 3)], [trip(0, 4, 3)]]
  expect named(hotel, Policy {}, notebook) == (1, 4)
  expect named(hotel, Policy { parking: :middle }, notebook) == (2, 1)
  expect named(hotel, Policy { parking: :middle }, notebook[..1]) is none
  expect named(hotel, Policy {}, []) is none and named(hotel, hotel, notebook) is none
}

test "an experiment serves with three passengers, and is passed over with four" {
  (three, four) = (List.filled(3, trip(0, 4, 3)), List.filled(4, trip(0, 4, 3)))
  theory = Policy { ..hotel, favorite: :amber }
  crowded = Schedule.of(four)
  expect first_difference(replay(hotel, crowded), replay(theory, crowded)) == 1
  expect named(hotel, theory, [four]) is none and named(hotel, theory, [four, three]) == (2, 1)
}

test "an experiment serves if it parts at tick 8, and is passed over at tick 9" {
  notebook: List<List<Trip>> = [[trip(5, 2, 3)], [trip(4, 2, 3)]]
  theory = Policy { ..hotel, parking: :stays }
  expect try_schedule(hotel, theory, Schedule.of(notebook[0]))?.tick == 9
  expect named(hotel, theory, notebook[..1]) is none and named(hotel, theory, notebook) == (2, 8)
}

test "an experiment that parts in doors or passengers alone is passed over" {
  (real, trips, tick): (Policy, List<Trip>, Size) = each(
    (hotel, [trip(0, 1, 7), trip(0, 4, 2), trip(0, 6, 5)], 5),
    (Policy { dispatch: :least_busy, parking: :lobby }, [trip(0, 4, 5), trip(0, 4, 6)], 3),
  )

  theory = Policy { ..real, favorite: if real.favorite == :amber { :jade } else { :amber } }
  expect try_schedule(real, theory, Schedule.of(trips))?.tick == tick
  expect named(real, theory, [trips]) is none
  expect named(real, theory, [trips, [trip(0, 4, 3)]]) == (2, 1)
}

// Goes through the notebook a tick at a time, as a player would.
fn looked_up(real: Policy, theory: Policy, notebook: [List<Trip>]) -> (Size, Size)? {
  for at, trips in notebook {
    if trips.size > 3 { continue }
    for tick in 0..=8 {
      (seen, expected) = (replay(real, Schedule.of(trips)), replay(theory, Schedule.of(trips)))
      (one, other) = (seen.at(tick), expected.at(tick))
      if one.amber.floor != other.amber.floor or one.jade.floor != other.jade.floor {
        return (at + 1, tick)
      }

      if one != other { break }
    }
  }

  none
}

test "the inspector finds in any notebook what a slow search does" (
  real: Policy,
  mistakes: List<Card>,
  notebook: List<List<Trip>>,
) {
  var theory = real
  for card in mistakes { theory = theory.playing(card) }
  expect named(real, theory, notebook) == looked_up(real, theory, notebook)
}
