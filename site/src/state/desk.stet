// The case that's open, the player's dossier on it, and what follows from those.
import router
import ../rules/building
import ../rules/cases { CaseNumber }
import ../rules/dossier { Dossier }
import ../rules/evidence
import ../rules/hints
import ../rules/policy { Card, Policy, Question }
import ../rules/prediction { predict }
import ../rules/schedule { Schedule }
import ../rules/verdict { Reply }
import ./archive { archive }
import ./staging

live saved = archive(on.outside_change: staging.follow_other_tab())

pub live is_shared_save_unreadable = @saved.is_shared_save_unreadable
pub live is_own_save_unreadable = @saved.is_unreadable(@case.number)

// The address names the case, as in ?case=3, so that Back works and a tower can be shared.
live asked_for = router.query("case")
live found = CaseNumber.of(@asked_for?.to_int() else 0)
pub live is_lost = @asked_for is not none and @found is none

pub live case = cases.numbered(@found else 1)
pub live dossier = @saved.get(@case.number) else Dossier { staged: @case.opening }
pub live staged = @dossier.staged
pub live real_replay = building.replay(@case.real, @staged)

pub live theory = @dossier.theory(@case)
pub live prediction = @theory.map(policy => predict(policy, @staged, @real_replay))
pub live cards_missing = @case.hidden.count(question => @dossier.card(question) is none)

// Deducing is slow, so it follows the notebook alone, and not the whole dossier.
pub live experiments = @dossier.experiments
pub live deduced = evidence.deduce(@case, @experiments)

task start_afresh {
  restart on @case.number

  staging.forget()
}

pub fn stars_won(number: Int) -> Int? {
  kept = try @saved.get(number)
  if kept.is_solved { kept.stars() } else { none }
}

// The next story that isn't solved yet, going round to the first if need be.
pub live next_story: Int? = {
  unsolved = cases.stories.map(story => Int(story.number)).filter(it => stars_won(it) is none)
  if unsolved.first_where(it => it > @case.number) is some(later) {
    later
  } else {
    unsolved.first()
  }
}

pub fn open_random_tower() {
  router.push("?case={cases.first_tower + Random.below(cases.tower_count)}")
}

pub fn start_over() {
  fresh = Dossier { staged: @case.opening }
  change(it => it = copy fresh)
  staging.forget()
}

pub fn record_experiment() {
  watched = copy @staged
  if not @experiments.has(watched) { change(it => it.record(watched)) }
}

pub fn choose(card: Card) { change(it => it.choose(card)) }

// Whether the cards make this theory. It asks the newest save, which this tab may not have heard
// of.
pub fn has_theory(theory: Policy) -> Bool {
  open_case = copy @case
  change(it => it.theory(open_case) == theory)
}

pub fn submit(theory: Policy) -> Reply {
  real = @case.real
  change(it => it.submit(real, theory))
}

// Help goes by the newest save too, so that nobody pays for what another tab has made useless.
pub fn take_suggestion(question: Question) -> Schedule? {
  open_case = copy @case
  change(it => it.take_suggestion(open_case, question))
}

pub fn cross_out(question: Question) {
  open_case = copy @case
  change(it => it.cross_out(open_case, question))
}

// The experiment that ruled a card out, if the player has asked to be told.
pub fn crossing(card: Card) -> Size? {
  if not @dossier.crossed_out.has(card.question()) { return none }
  hints.ruled_out_after(@deduced.suspects_left, card)
}

// Changes the open case's dossier, and saves it.
pub fn change<R: Owned>(make_change: pure fn(edit Dossier) -> R) -> R {
  @saved.change(@case.number, Dossier { staged: @case.opening }, make_change)
}
