// Help for a stuck player. It's given the policies that fit, and never told which one is real.
import ./policy { Card, Policy, Question, cards_for }

pub fn is_left(fitting: [Policy], card: Card) -> Bool {
  fitting.any(policy => policy.card(card.question()) == card)
}

pub fn cards_left(fitting: [Policy], question: Question) -> Size {
  claim result
    == cards_for(question).count(card => any policy in fitting { policy.card(question) == card })

  cards_for(question).count(card => is_left(fitting, card))
}

pub fn is_settled(fitting: [Policy], question: Question) -> Bool {
  claim result == every one in fitting {
    every other in fitting { one.card(question) == other.card(question) }
  }

  cards_left(fitting, question) <= 1
}
