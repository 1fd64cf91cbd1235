// All that a player has done in one case. This is what's saved.
import json { Json }
import ./cases { Case }
import ./evidence { deduce }
import ./help
import ./policy { Card, Policy, Question }
import ./schedule { Schedule }
import ./verdict { Reply, inspect, judge }

part promises

pub type Help = suggestions | crossings

pub data Dossier {
  // The schedule that's on the timeline now.
  staged: Schedule,
  // The cards that the player has chosen, at most one for each question.
  cards: List<Card> = [],
  // The schedules that the player has seen played out, oldest first.
  experiments: List<Schedule> = [],
  rejected: List<Policy> = [],
  is_solved: Bool = false,
  // The kinds of help that were taken before the case was solved.
  help_taken: List<Help> = [],
  // The questions whose cards are crossed out as the notebook rules them out.
  crossed_out: List<Question> = [],
}

pub Dossier is Json { is_saved = true }

pub fn Dossier.card(self, question: Question) -> Card? {
  @cards.first_where(card => card.question() == question)
}

// Choosing the card that's already chosen puts it back.
pub fn Dossier.choose(edit self, card: Card) {
  claim self == Dossier { ..old self, cards: @cards }
  claim every question: Question {
    @card(question)
      == if question != card.question() {
        old @card(question)
      } else if old @card(question) == card {
        none
      } else {
        some(card)
      }
  }

  was_chosen = @card(card.question()) == card
  @cards.retain(other => other.question() != card.question())
  if not was_chosen { @cards.push(card) }
}

// The player's theory, once they've chosen a card for every hidden question.
pub fn Dossier.theory(self, case: Case) -> Policy? {
  claim (result is none) == any question in case.hidden { @card(question) is none }

  // No hidden habit slips into the theory: it has the player's cards, and the given ones.
  claim if result is some(theory) {
    every question: Question {
      some(theory.card(question))
        == if case.hidden.has(question) { @card(question) } else { some(case.real.card(question)) }
    }
  }

  var theory = case.real
  for question in case.hidden { theory = theory.playing(try @card(question)) }
  theory
}

pub fn Dossier.record(edit self, schedule: Schedule) {
  claim self == Dossier { ..old self, experiments: @experiments }

  // The notebook only grows, and by no empty or repeated experiment.
  spec is_new = schedule.size() > 0 and not old @experiments.has(schedule)
  claim @experiments == if is_new { old @experiments + [schedule] } else { old @experiments }

  if schedule.size() > 0 and not @experiments.has(schedule) { @experiments.push(schedule) }
}

// Sending in the same wrong theory again costs nothing, and nor does anything once it's solved.
pub fn Dossier.submit(edit self, real: Policy, theory: Policy) -> Reply {
  claim result == inspect(real, theory, old @experiments)

  // The notebook has no say in whether a theory is accepted, or in what it costs.
  claim (result is :accepted) == (judge(real, theory) is :accepted)
  claim @is_solved == (old @is_solved or result is :accepted)
  claim if result is :accepted or old @is_solved or old @rejected.has(theory) {
    @stars() == old @stars()
  } else {
    @stars() == max(1, old @stars() - 1) and @rejected.has(theory)
  }

  claim if result is :rejected(shown) { @experiments.has(shown.schedule) }

  // A rejection that names an experiment shows that very one, and gives nothing new away.
  claim if result is :rejected(shown) and shown.experiment is some(number) {
    @experiments == old @experiments and @experiments.get(number - 1) == shown.schedule
  }

  // Nothing is lost, and nothing is added but this theory and the schedule that refutes it.
  claim self
    == Dossier { ..old self, experiments: @experiments, rejected: @rejected, is_solved: @is_solved }
  claim @rejected == old @rejected or @rejected == old @rejected + [theory]
  claim @experiments == old @experiments
    or (result is :rejected(shown) and @experiments == old @experiments + [shown.schedule])

  outcome = inspect(real, theory, @experiments)
  match outcome {
    :accepted => @is_solved = true
    :rejected(shown) => {
      @record(shown.schedule)
      if not @is_solved and not @rejected.has(theory) { @rejected.push(theory) }
    }
  }

  outcome
}

// Each rejected theory costs a star, as does each kind of help, but the last one can't be lost.
pub fn Dossier.stars(self) -> Int {
  claim (result == 3) == (@rejected.is_empty() and @help_taken.is_empty()) and 1 <= result <= 3

  max(1, 3 - @rejected.size - @help_taken.size)
}

pub fn Dossier.costs_a_star(self, kind: Help) -> Bool {
  not @is_solved and not @help_taken.has(kind) and @stars() > 1
}

// Each kind of help costs one star, once, and counts as taken, unless the case is solved. The stars
// fall just when the button said that they would.
spec fn is_paid(before: Dossier, after: Dossier, kind: Help) -> Bool {
  is_free = before.is_solved or before.help_taken.has(kind)
  after.stars() == (if is_free { before.stars() } else { max(1, before.stars() - 1) })
    and before.costs_a_star(kind) == (after.stars() < before.stars())
    and every other: Help {
      after.help_taken.has(other)
        == (before.help_taken.has(other) or (other == kind and not before.is_solved))
    }
}

fn Dossier.pay_for(edit self, kind: Help) {
  if not @is_solved and not @help_taken.has(kind) { @help_taken.push(kind) }
}

// Pays for a suggestion, unless the question is settled and there's none to give.
pub fn Dossier.take_suggestion(edit self, case: Case, question: Question) -> Schedule? {
  claim result == help.suggestion(deduce(case, old @experiments).fitting, question)
  claim self == Dossier { ..old self, help_taken: @help_taken }
  claim if result is none { self == old self } else { is_paid(old self, self, :suggestions) }

  suggested = try help.suggestion(deduce(case, @experiments).fitting, question)
  @pay_for(:suggestions)
  suggested
}

// Pays to have a question's cards crossed out from now on, unless all of them are left.
pub fn Dossier.cross_out(edit self, case: Case, question: Question) {
  spec has_any = help.has_ruled_out_a_card(deduce(case, old @experiments).fitting, question)
  claim self == Dossier { ..old self, help_taken: @help_taken, crossed_out: @crossed_out }
  claim if has_any { is_paid(old self, self, :crossings) } else { self == old self }
  claim every other: Question {
    @crossed_out.has(other) == (old @crossed_out.has(other) or (other == question and has_any))
  }

  if not help.has_ruled_out_a_card(deduce(case, @experiments).fitting, question) { return }
  @pay_for(:crossings)
  if not @crossed_out.has(question) { @crossed_out.push(question) }
}
