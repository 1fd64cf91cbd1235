import ./policy { CarName, Card, Question, all_policies, cards_for }
import ./scene { Scene }

// The judge accepts a theory that agrees on every probe, so this shows that it accepts no wrong
// one. The replays are cut short, which shows that some probe always differs by tick 8.
test "no two policies look alike on all of the probes" {
  set_time_limit(120s)
  var seen = Set<List<Scene>>()
  for candidate in all_policies() {
    seen.add(probes.flat_map(probe => {
      played = replay(candidate, probe)
      List.filled_by(9, tick => played.at(tick))
    }))
  }

  expect seen.size == 1536
}

test "a theory with one wrong card is rejected, early on a short schedule" (
  real: Policy,
  card: Card,
) {
  theory = real.playing(card)
  match judge(real, theory) {
    :accepted => expect theory == real
    :rejected(shown) => {
      expect 1 <= shown.schedule.size() <= 3 and shown.tick <= 8
      expect replay(real, shown.schedule).at(shown.tick)
        != replay(theory, shown.schedule).at(shown.tick)
    }
  }
}

// The judge could name a passenger alone, but a rejection's sketch has only the cars' paths.
fn is_rejected_by_a_floor(real: Policy, theory: Policy) -> Bool {
  :rejected(shown) = judge(real, theory) else return false
  (seen, expected) = (replay(real, shown.schedule), replay(theory, shown.schedule))
  CarName.all.any(
    car => seen.at(shown.tick).cab(car).floor != expected.at(shown.tick).cab(car).floor
  )
}

test "every theory that's one card out is rejected with a car on the wrong floor" {
  set_time_limit(120s)
  question = Question.all[each(0..Question.all.size)]
  for real in all_policies() {
    for card in cards_for(question) {
      expect card == real.card(question) or is_rejected_by_a_floor(real, real.playing(card))
    }
  }
}

test "any wrong theory is rejected with a car on the wrong floor" (real: Policy, theory: Policy) {
  expect is_rejected_by_a_floor(real, theory) == (theory != real)
}

test "a wrong idea about parking is shown with one passenger" {
  // Amber opens on 2, takes Bea to 1, opens at tick 3, and then does or doesn't leave.
  shown = Counterexample { schedule: Schedule.of([trip(0, 2, 1)]), tick: 4 }
  expect judge(Policy { parking: :middle }, Policy {}) == :rejected(shown)
}

test "passengers who play no part in the difference are dropped" {
  (real, theory) = (Policy { favorite: :jade }, Policy {})
  crowded = Schedule.of([trip(0, 4, 6), trip(1, 1, 2), trip(1, 7, 6)])
  found = try_schedule(real, theory, crowded) else panic("the favorite decides the first call")
  expect simplify(real, theory, found).schedule == Schedule.of([trip(0, 4, 6)])
}

test "the hardest theory to reject takes until tick 8" {
  // Amber is carrying Cal from 1 to 4 when it passes Dot, who's waiting on 3 to go up.
  real = Policy { dispatch: :zones, momentum: :finishes, on_the_way: :same_way }
  :rejected(shown) =
    judge(real, Policy { ..real, on_the_way: :express }) else panic("the theory is wrong")
  expect shown.schedule.passengers.map(it => it.trip) == [trip(3, 1, 4), trip(6, 3, 6)]
  expect shown.tick == 8
}

test "the one-passenger probes wouldn't be enough" { expect not tell_all_apart(probes[..3]) }
