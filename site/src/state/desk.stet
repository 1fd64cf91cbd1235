// The case that's open, the player's dossier on it, and what follows from those.
import storage
import ../rules/building
import ../rules/cases
import ../rules/dossier { Dossier }
import ../rules/evidence
import ../rules/policy { Card, Policy }
import ../rules/scene { first_difference }
import ../rules/verdict { Verdict }
import ./staging

live saved = storage.slot("dossiers", Map<Int, Dossier>(), on.outside_change: staging.forget())

pub live case = cases.numbered(1)
pub live dossier = @saved.value.get(@case.number) else Dossier { staged: @case.opening }
pub live staged = @dossier.staged
pub live real_replay = building.replay(@case.real, @staged)

pub live theory = @dossier.theory(@case)
pub live theory_replay = @theory.map(policy => building.replay(policy, @staged))
pub live cards_missing = @case.hidden.count(question => @dossier.card(question) is none)

// The tick at which the theory parts from the real thing, on the staged schedule.
pub live parting = if @theory_replay is some(other) {
  first_difference(@real_replay, other)
} else {
  none
}

pub live experiments = @dossier.experiments
pub live suspects_left = evidence.suspects_left(@case.real, @case.suspects(), @experiments)

pub fn record_experiment() {
  if not @experiments.has(@staged) { change(it => it.record(copy it.staged)) }
}

pub fn choose(card: Card) { change(it => it.choose(card)) }

pub fn submit(theory: Policy) -> Verdict {
  real = @case.real
  change(it => it.submit(real, theory))
}

// Changes the open case's dossier, and saves it.
pub fn change<R: Owned>(make_change: pure fn(edit Dossier) -> R) -> R {
  (number, fresh) = (@case.number, Dossier { staged: @case.opening })
  @saved.change(all => make_change(edit all.get_or_insert(number, fresh)))
}
