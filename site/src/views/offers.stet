// The help that a stuck player can ask for, under a hidden question's cards.
import icons { Icon }
import ../rules/dossier { Help }
import ../rules/hints
import ../rules/policy { Question, cards_for }
import ../rules/schedule { Schedule }
import ../state/desk
import ../state/staging
import ./stage

pub view Offers(question: Question) {
  <div class="offers"><Suggest question={question}/><CrossOut question={question}/></div>
}

view Suggest(question: Question) {
  var suggested: Schedule? = none
  live is_settled = hints.is_settled(desk.deduced.fitting, question)

  fn suggest() {
    schedule = desk.take_suggestion(question) else return
    staging.stage(schedule)
    @suggested = schedule
    stage.bring_into_view()
  }

  <Offer
    help={:suggestions}
    label="Suggest an experiment"
    icon={icons.lightbulb}
    is_disabled={@is_settled}
    on.take={suggest()}
  >
    if @is_settled {
      "This question is settled: only one card is left."
    } else if @suggested == desk.staged and not desk.experiments.has(desk.staged) {
      "Staged {desk.staged.size().with_noun("passenger", "passengers")}. Watch the replay to the end."
    } else {
      "Stages a test of this question, in place of your passengers."
    }
  </Offer>
}

view CrossOut(question: Question) {
  live crossed = cards_for(question).count(card => desk.crossing(card) is not none)
  live are_all_left = not hints.has_ruled_out_a_card(desk.deduced.fitting, question)

  <Offer
    help={:crossings}
    label="Cross out cards"
    icon={icons.strikethrough}
    is_disabled={@are_all_left}
    on.take={desk.cross_out(question)}
  >
    if @are_all_left {
      "All of these cards are left, so there's none to cross out."
    } else if @crossed > 0 {
      "{@crossed.with_noun("card is", "cards are")} crossed out. The crossings follow your notebook."
    } else {
      "Shows which of these cards your notebook has ruled out."
    }
  </Offer>
}

// A key can settle the question while this has the focus, which `disabled` would then drop.
view Offer(
  help: Help,
  label: Str,
  icon: icons.Drawing,
  is_disabled: Bool,
  children: view(),
  on.take,
) {
  live has_price = not is_disabled and desk.dossier.costs_a_star(help)

  <div class="offer">
    <button
      class="small"
      aria-label={label}
      aria-describedby="price-{help.name} note-{help.name}"
      aria-disabled={is_disabled}
      on.click={if not is_disabled { on.take() }}
    >
      <Icon name={icon}/>{label}
      if @has_price {
        <span id="price-{help.name}" class="price">"Costs a star"</span>
      }
    </button>
    <p id="note-{help.name}" role="status">children()</p>
  </div>
}
