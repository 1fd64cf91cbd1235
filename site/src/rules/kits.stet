// The experiments that can be suggested. Each question has a kit of them that settles it, whatever
// the building's other habits are.
import ./policy { Card, Policy, Question, all_policies }
import ./schedule { Schedule, trip }
import ./verdict {
  Footprint, ShortSchedule, are_told_apart, footprint, footprints_differ, is_footprint,
}

// Any two policies that answer the question differently look different on one of these schedules.
pub spec fn settles(question: Question, schedules: [ShortSchedule]) -> Bool {
  every one: Policy {
    every other: Policy {
      one.card(question) == other.card(question) or are_told_apart(one, other, schedules)
    }
  }
}

// A random search found these, favoring few passengers and short replays.
pub table kit_for(question: Question) -> List<ShortSchedule> {
  :dispatch   => [
    Schedule.of([trip(0, 3, 4), trip(1, 4, 3)]),
    Schedule.of([trip(0, 4, 5), trip(5, 5, 4)]),
  ]
  :favorite   => [Schedule.of([trip(0, 4, 3)])]
  :momentum   => [
    Schedule.of([trip(0, 3, 1), trip(0, 5, 6), trip(1, 3, 4)]),
    Schedule.of([trip(0, 3, 5), trip(1, 6, 5), trip(1, 3, 2)]),
  ]
  :priority   => [
    Schedule.of([trip(0, 6, 4), trip(1, 2, 4), trip(1, 6, 7)]),
    Schedule.of([trip(0, 6, 7), trip(0, 2, 1), trip(1, 6, 4)]),
    Schedule.of([trip(0, 2, 1), trip(1, 1, 2), trip(1, 5, 4)]),
    Schedule.of([trip(0, 2, 4), trip(0, 5, 6), trip(1, 2, 1)]),
  ]
  :stop_tie   => [
    Schedule.of([trip(0, 3, 4), trip(0, 5, 6), trip(0, 2, 1)]),
    Schedule.of([trip(0, 6, 7), trip(0, 3, 1), trip(0, 5, 4)]),
  ]
  :on_the_way => [
    Schedule.of([trip(0, 2, 4), trip(1, 5, 4), trip(2, 3, 2)]),
    Schedule.of([trip(0, 2, 4), trip(0, 6, 5), trip(2, 3, 4)]),
  ]
  :parking    => [Schedule.of([trip(0, 2, 3), trip(0, 5, 4)])]
}

// The build plays every policy on each kit. As in decisive.stet, the prover sees only the answer.
const kits_are_enough: Bool = Question.all.all(question => is_enough(question, kit_for(question)))

pub proof fn kits_are_short_and_enough(question: Question) {
  claim kits_are_enough
  claim kit_for(question).size <= 5
  claim every schedule in kit_for(question) { 1 <= schedule.size() <= 3 }
}

fn is_enough(question: Question, schedules: [ShortSchedule]) -> Bool {
  claim if result { settles(question, schedules) }

  var card_behind = Map<Footprint, Card>()
  spec var kept: [Footprint] = []
  policies = all_policies()
  for at, policy in policies {
    invariant kept.size == at and every i in 0..at {
      card_behind.get(kept[i]) == policies[i].card(question)
        and is_footprint(kept[i], policies[i], schedules)
    }

    (seen, card) = (footprint(policy, schedules), policy.card(question))
    spec kept = kept + [seen]
    if card_behind.get_or_insert(seen, card) != card { return false }
  }

  prove every i, one in policies {
    every j, other in policies {
      if one.card(question) != other.card(question) { are_told_apart(one, other, schedules) }
    }
  } by {
    footprints_differ(one, kept[i], other, kept[j], schedules)
  }

  true
}
