// Help for a stuck player. It's given the policies that fit, and never told which one is real.
import ./building { replay }
import ./evidence { fits }
import ./kits { kit_for, settles }
import ./policy { Card, Policy, Question, cards_for }
import ./scene { Replay }
import ./schedule { Schedule }
import ./verdict { ShortSchedule }

pub fn is_left(fitting: [Policy], card: Card) -> Bool {
  fitting.any(policy => policy.card(card.question()) == card)
}

pub fn cards_left(fitting: [Policy], question: Question) -> Size {
  claim result
    == cards_for(question).count(card => any policy in fitting { policy.card(question) == card })

  cards_for(question).count(card => is_left(fitting, card))
}

pub fn is_settled(fitting: [Policy], question: Question) -> Bool {
  claim result == every one in fitting {
    every other in fitting { one.card(question) == other.card(question) }
  }

  cards_left(fitting, question) <= 1
}

// How many experiments it first took to leave no policy with this card. `suspects_left` has the
// policies that fitted at first, and then after each experiment.
pub fn ruled_out_after(suspects_left: [List<Policy>], card: Card) -> Size? {
  claim match result {
    some(done) => done < suspects_left.size
      and not is_left(suspects_left[done], card)
      and every fitting in suspects_left[..done] { is_left(fitting, card) }
    none => every fitting in suspects_left { is_left(fitting, card) }
  }

  suspects_left.find_where(fitting => not is_left(fitting, card))
}

pub fn has_ruled_out_a_card(fitting: [Policy], question: Question) -> Bool {
  claim result == any card: Card { card.question() == question and not is_left(fitting, card) }

  cards_left(fitting, question) < cards_for(question).size
}

// The experiment of the question's kit that's likely to leave the fewest cards, out of those that
// are sure to rule a policy out.
pub fn suggestion(fitting: [Policy], question: Question) -> Schedule? {
  claim if result is some(schedule) {
    not is_settled(fitting, question)
      and kit_for(question).has(schedule)
      and divides(fitting, schedule)
  }

  // An open question always gets one. `kits_are_short_and_enough` shows that the condition holds.
  claim if settles(question, kit_for(question)) and result is none { is_settled(fitting, question) }

  if is_settled(fitting, question) { return none }
  proof if settles(question, kit_for(question)) {
    one_divides(fitting, question, kit_for(question))
  }

  kit_for(question)
    .filter(schedule => is_telling(fitting, schedule))
    .min_by(schedule => doubt_after(fitting, question, schedule))
}

// Whichever of these policies is real, another of them looks different on this schedule.
pub spec fn divides(fitting: [Policy], schedule: Schedule) -> Bool {
  every real in fitting {
    any other in fitting { not fits(real, other, schedule) }
  }
}

fn is_telling(fitting: [Policy], schedule: Schedule) -> Bool {
  proved require fitting.size > 0
  claim result == divides(fitting, schedule)

  // Trying one as the real policy is enough. Those that look like it are told from the same others,
  // and the rest are told from it.
  prove every other in fitting {
    if fits(fitting[0], other, schedule) {
      every suspect: Policy {
        fits(fitting[0], suspect, schedule) == fits(other, suspect, schedule)
      }
    } else {
      not fits(other, fitting[0], schedule)
    }
  }

  evidence.survivors(fitting[0], fitting, schedule).size < fitting.size
}

// How many cards would be left after a schedule, added up over each policy that might be real.
fn doubt_after(fitting: [Policy], question: Question, schedule: Schedule) -> Int {
  var lookalikes = Map<Replay, List<Policy>>()
  for policy in fitting {
    lookalikes.get_or_insert(replay(policy, schedule), []).push(policy)
  }

  lookalikes.values().sum(group => group.size * cards_left(group, question))
}

proof fn one_divides(fitting: [Policy], question: Question, kit: [ShortSchedule]) {
  require settles(question, kit), not is_settled(fitting, question)
  claim any schedule in kit { divides(fitting, schedule) }
}
