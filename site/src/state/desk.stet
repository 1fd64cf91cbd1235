// The case that's open, the player's dossier on it, and what follows from those.
import ../rules/building
import ../rules/cases
import ../rules/dossier { Dossier }
import ../rules/evidence
import ../rules/help
import ../rules/policy { Card, Policy, Question }
import ../rules/prediction { predict }
import ../rules/schedule { Schedule }
import ../rules/verdict { Reply }
import ./address
import ./old_save { archive_with_old_save }
import ./staging

live saved = archive_with_old_save(on.outside_change: staging.follow_other_tab())

pub live case = cases.numbered(address.case_number)
pub live damage = @saved.damage(@case.number)

live fresh = Dossier { staged: @case.opening }
pub live dossier = @saved.get(@case.number) else @fresh
pub live staged = @dossier.staged
pub live real_replay = building.replay(@case.real, @staged)

pub live theory = @dossier.theory(@case)
pub live prediction = @theory.map(policy => predict(policy, @staged, @real_replay))
pub live cards_missing = @case.hidden.count(question => @dossier.card(question) is none)

// Deducing is slow, so it follows the notebook alone, and not the whole dossier.
pub live experiments = @dossier.experiments
pub live deduced = evidence.deduce(@case, @experiments)

task start_afresh {
  restart on @case.number

  staging.forget()
}

pub fn stars_won(number: Int) -> Int? {
  kept = try @saved.get(number)
  if kept.is_solved { kept.stars() } else { none }
}

pub fn start_over() {
  change(it => it = copy @fresh)
  staging.forget()
}

// Keeps the passengers who were watched, even if another tab has just staged others.
pub fn record_experiment() {
  watched = copy @staged
  if not @experiments.has(watched) { change(it => it.record(watched)) }
}

pub fn choose(card: Card) { change(it => it.choose(card)) }

// Whether the cards make this theory. It asks the newest save, which this tab may not have heard
// of.
pub fn has_theory(theory: Policy) -> Bool {
  @saved.read_again()
  @theory == theory
}

pub fn submit(theory: Policy) -> Reply { change(it => it.submit(@case.real, theory)) }

// Help goes by the newest save too, so that nobody pays for what another tab has made useless.
pub fn take_suggestion(question: Question) -> Schedule? {
  change(it => it.take_suggestion(@case, question))
}

pub fn cross_out(question: Question) { change(it => it.cross_out(@case, question)) }

// The experiment that ruled a card out, if the player has asked to be told.
pub fn crossing(card: Card) -> Size? {
  if not @dossier.crossed_out.has(card.question()) { return none }
  help.ruled_out_after(@deduced.suspects_left, card)
}

// Changes the open case's newest dossier, which another tab may just have saved, and saves it.
pub fn change<R: Owned>(make_change: fn(edit Dossier) -> R) -> R {
  @saved.read_again()
  var changed = copy @dossier
  result = make_change(edit changed)
  @saved.save(@case.number, changed)
  result
}
