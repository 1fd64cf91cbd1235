// Help for a stuck player. It's given the policies that fit, and never told which one is real.
import ./building { replay }
import ./evidence { fits }
import ./kits { kit_for }
import ./policy { Card, Policy, Question, cards_for }
import ./scene { Replay, first_difference }
import ./schedule { Schedule }

pub fn is_left(fitting: [Policy], card: Card) -> Bool {
  fitting.any(policy => policy.card(card.question()) == card)
}

pub fn cards_left(fitting: [Policy], question: Question) -> Size {
  claim result
    == cards_for(question).count(card => any policy in fitting { policy.card(question) == card })

  cards_for(question).count(card => is_left(fitting, card))
}

pub fn is_settled(fitting: [Policy], question: Question) -> Bool {
  claim result == every one in fitting {
    every other in fitting { one.card(question) == other.card(question) }
  }

  cards_left(fitting, question) <= 1
}

// The experiment of the question's kit that's likely to leave the fewest cards, out of those that
// are sure to rule a policy out.
pub fn suggestion(fitting: [Policy], question: Question) -> Schedule? {
  claim (result is none) == is_settled(fitting, question)
  claim if result is some(schedule) {
    kit_for(question).schedules.has(schedule) and divides(fitting, schedule)
  }

  if is_settled(fitting, question) { return none }
  kit_for(question).schedules
    .filter(schedule => is_telling(fitting, schedule))
    .min_by(schedule => doubt_after(fitting, question, schedule))
}

// Whichever of these policies is real, another of them looks different on this schedule.
pub spec fn divides(fitting: [Policy], schedule: Schedule) -> Bool {
  every real in fitting {
    any other in fitting { not fits(real, other, schedule) }
  }
}

fn is_telling(fitting: [Policy], schedule: Schedule) -> Bool {
  proved require fitting.size > 0
  claim result == divides(fitting, schedule)

  seen = replay(fitting[0], schedule)
  fitting.any(other => first_difference(seen, replay(other, schedule)) is not none)
}

// How many cards would be left after a schedule, added up over each policy that might be real.
fn doubt_after(fitting: [Policy], question: Question, schedule: Schedule) -> Int {
  var lookalikes = Map<Replay, List<Policy>>()
  for policy in fitting {
    lookalikes.get_or_insert(replay(policy, schedule), []).push(policy)
  }

  lookalikes.values().sum(group => group.size * cards_left(group, question))
}
