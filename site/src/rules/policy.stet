// A policy is seven habits. Each answers one question about the controller, and is shown as a card.
import json { Json }

part copies

pub table CarName | title: Str {
  amber           | "Amber"
  jade            | "Jade"
}

pub type Dispatch = closest | least_busy | take_turns | zones
pub type Priority = nearest | longest_wait | newest | farthest
pub type Momentum = finishes | turns
pub type StopTie = higher | lower
pub type OnTheWay = anyone | same_way | express
pub type Parking = stays | lobby | middle | ends

// The defaults are the plainest controller, from which the others are told apart.
pub data Policy {
  dispatch: Dispatch = :closest,
  favorite: CarName = :amber,
  momentum: Momentum = :turns,
  priority: Priority = :nearest,
  stop_tie: StopTie = :higher,
  on_the_way: OnTheWay = :anyone,
  parking: Parking = :stays,
}

// The questions are in the order in which a controller meets them.
pub type Question = dispatch | favorite | momentum | priority | stop_tie | on_the_way | parking

pub type Card =
  | dispatch(Dispatch)
  | favorite(CarName)
  | momentum(Momentum)
  | priority(Priority)
  | stop_tie(StopTie)
  | on_the_way(OnTheWay)
  | parking(Parking)

pub Card is Json

pub table cards_for(question: Question) -> List<Card> {
  :dispatch   => Dispatch.all.map(habit => Card.dispatch(habit))
  :favorite   => CarName.all.map(habit => Card.favorite(habit))
  :momentum   => Momentum.all.map(habit => Card.momentum(habit))
  :priority   => Priority.all.map(habit => Card.priority(habit))
  :stop_tie   => StopTie.all.map(habit => Card.stop_tie(habit))
  :on_the_way => OnTheWay.all.map(habit => Card.on_the_way(habit))
  :parking    => Parking.all.map(habit => Card.parking(habit))
}

pub fn Card.question(self) -> Question {
  match self {
    :dispatch(_) => :dispatch
    :favorite(_) => :favorite
    :momentum(_) => :momentum
    :priority(_) => :priority
    :stop_tie(_) => :stop_tie
    :on_the_way(_) => :on_the_way
    :parking(_) => :parking
  }
}

pub fn Policy.card(self, question: Question) -> Card {
  claim result.question() == question

  match question {
    :dispatch => :dispatch(@dispatch)
    :favorite => :favorite(@favorite)
    :momentum => :momentum(@momentum)
    :priority => :priority(@priority)
    :stop_tie => :stop_tie(@stop_tie)
    :on_the_way => :on_the_way(@on_the_way)
    :parking => :parking(@parking)
  }
}

pub fn Policy.playing(self, card: Card) -> Policy {
  claim every question: Question {
    result.card(question) == if question == card.question() { card } else { @card(question) }
  }

  match card {
    :dispatch(dispatch) => Policy { ..self, dispatch }
    :favorite(favorite) => Policy { ..self, favorite }
    :momentum(momentum) => Policy { ..self, momentum }
    :priority(priority) => Policy { ..self, priority }
    :stop_tie(stop_tie) => Policy { ..self, stop_tie }
    :on_the_way(on_the_way) => Policy { ..self, on_the_way }
    :parking(parking) => Policy { ..self, parking }
  }
}

pub spec fn Policy.agrees_with(self, other: Policy, except: [Question]) -> Bool {
  every question: Question {
    except.has(question) or @card(question) == other.card(question)
  }
}

pub spec fn copies(policies: [Policy], wanted: Policy) -> Int { policies.count(it => it == wanted) }

// Every policy that differs from this one at most in its answers to these questions, once each.
pub fn Policy.variations(self, questions: [Question]) -> List<Policy> {
  proved require questions.all_distinct(question => question)
  claim every other: Policy {
    copies(result, other) == if @agrees_with(other, questions) { 1 } else { 0 }
  }

  var found: List<Policy> = [self]
  for at, question in questions {
    // So far, only the earlier questions have been varied.
    invariant every other: Policy {
      copies(found, other) == if @agrees_with(other, questions[..at]) { 1 } else { 0 }
    }

    prove every other: Policy {
      copies(found.flat_map(policy => policy.answers(question)), other)
        == if @agrees_with(other, questions[..at + 1]) { 1 } else { 0 }
    } by {
      one_more_question(self, found, questions[..at], question, other)
    }

    found = found.flat_map(policy => policy.answers(question))
  }

  found
}

// This policy with each card for one question.
fn Policy.answers(self, question: Question) -> List<Policy> {
  cards_for(question).map(card => @playing(card))
}

pub fn all_policies() -> List<Policy> {
  claim every policy: Policy { copies(result, policy) == 1 }

  Policy {}.variations(Question.all)
}
