part of dossier

// What a player can rely on from help, in any case and with any notebook.

pub proof fn the_real_card_is_never_crossed_out(case: Case, dossier: Dossier, question: Question) {
  spec deduced = deduce(case, dossier.experiments)
  claim help.ruled_out_after(deduced.suspects_left, case.real.card(question)) is none
}

// Once crossed out, a card stays out, so the crossings are just the cards that aren't left.
pub proof fn crossings_are_the_cards_that_are_not_left(case: Case, dossier: Dossier, card: Card) {
  spec deduced = deduce(case, dossier.experiments)
  claim (help.ruled_out_after(deduced.suspects_left, card) is none)
    == help.is_left(deduced.fitting, card)
}

// No suggestion is made once it has been watched, and a question has five at most to give. There's
// always one while it's open, so five at most settle it.
pub proof fn watching_a_suggestion_rules_a_policy_out(
  case: Case,
  before: Dossier,
  question: Question,
  suggested: Schedule,
  after: Dossier,
) {
  spec fitted = deduce(case, before.experiments).fitting
  spec fitting = deduce(case, after.experiments).fitting

  require help.suggestion(fitted, question) == suggested
  require after.experiments == before.experiments + [suggested]

  claim 1 <= suggested.size() <= 3 and not before.experiments.has(suggested)
  claim fitting.size < fitted.size

  spec done = before.experiments.size
  evidence.one_more_experiment(case.real, case.suspects(), after.experiments, done)
  prove after.experiments[..done] == before.experiments[..done]
  prove fitted.has(case.real)
  prove fitting == fitted.filter(it => evidence.fits(case.real, it, suggested))
}

// Every number, suggestion and crossing is worked out from these lists and nothing else.
pub proof fn help_knows_only_what_was_seen(one: Case, other: Case, ours: Dossier, theirs: Dossier) {
  require one.hidden == other.hidden and one.real.agrees_with(other.real, one.hidden)
  require ours.experiments == theirs.experiments
  require evidence.fits_all(one.real, other.real, ours.experiments)
  claim deduce(one, ours.experiments) == deduce(other, theirs.experiments)

  cases.same_suspects(one, other)
  evidence.same_suspects_left(one.real, other.real, one.suspects(), ours.experiments)
}
