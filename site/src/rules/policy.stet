// A policy is seven habits. Each answers one question about the controller, and is shown as a card.
import json { Json }

pub table CarName | title: Str | other: CarName {
  amber           | "Amber"    | :jade
  jade            | "Jade"     | :amber
}

pub type Dispatch = closest | least_busy | take_turns | zones
pub type Priority = nearest | longest_wait | newest | farthest
pub type Momentum = finishes | turns
pub type StopTie = higher | lower
pub type OnTheWay = anyone | same_way | express
pub type Parking = stays | lobby | middle | ends

// The defaults are the plainest controller, from which the others are told apart.
pub data Policy {
  dispatch: Dispatch = :closest,
  favorite: CarName = :amber,
  momentum: Momentum = :turns,
  priority: Priority = :nearest,
  stop_tie: StopTie = :higher,
  on_the_way: OnTheWay = :anyone,
  parking: Parking = :stays,
}

// The questions are in the order in which a controller meets them.
pub type Question = dispatch | favorite | momentum | priority | stop_tie | on_the_way | parking

pub type Card =
  | dispatch(Dispatch)
  | favorite(CarName)
  | momentum(Momentum)
  | priority(Priority)
  | stop_tie(StopTie)
  | on_the_way(OnTheWay)
  | parking(Parking)

pub Card is Json

pub table cards_for(question: Question) -> List<Card> {
  :dispatch   => Dispatch.all.map(habit => Card.dispatch(habit))
  :favorite   => CarName.all.map(habit => Card.favorite(habit))
  :momentum   => Momentum.all.map(habit => Card.momentum(habit))
  :priority   => Priority.all.map(habit => Card.priority(habit))
  :stop_tie   => StopTie.all.map(habit => Card.stop_tie(habit))
  :on_the_way => OnTheWay.all.map(habit => Card.on_the_way(habit))
  :parking    => Parking.all.map(habit => Card.parking(habit))
}

pub fn Card.question(self) -> Question {
  match self {
    :dispatch(_) => :dispatch
    :favorite(_) => :favorite
    :momentum(_) => :momentum
    :priority(_) => :priority
    :stop_tie(_) => :stop_tie
    :on_the_way(_) => :on_the_way
    :parking(_) => :parking
  }
}

pub fn Policy.card(self, question: Question) -> Card {
  claim result.question() == question

  match question {
    :dispatch => :dispatch(@dispatch)
    :favorite => :favorite(@favorite)
    :momentum => :momentum(@momentum)
    :priority => :priority(@priority)
    :stop_tie => :stop_tie(@stop_tie)
    :on_the_way => :on_the_way(@on_the_way)
    :parking => :parking(@parking)
  }
}

pub fn Policy.playing(self, card: Card) -> Policy {
  claim every question: Question {
    result.card(question) == if question == card.question() { card } else { @card(question) }
  }

  match card {
    :dispatch(dispatch) => Policy { ..self, dispatch }
    :favorite(favorite) => Policy { ..self, favorite }
    :momentum(momentum) => Policy { ..self, momentum }
    :priority(priority) => Policy { ..self, priority }
    :stop_tie(stop_tie) => Policy { ..self, stop_tie }
    :on_the_way(on_the_way) => Policy { ..self, on_the_way }
    :parking(parking) => Policy { ..self, parking }
  }
}

// Every policy that differs from this one at most in its answers to these questions.
pub fn Policy.variations(self, questions: [Question]) -> List<Policy> {
  var found: List<Policy> = [self]
  for question in questions {
    found = found.flat_map(policy => cards_for(question).map(card => policy.playing(card)))
  }

  found
}

pub fn all_policies() -> List<Policy> { Policy {}.variations(Question.all) }
