// The help that a stuck player can ask for, under a hidden question's cards.
import icons { Icon }
import ../rules/dossier { Help }
import ../rules/help
import ../rules/policy { Question, cards_for }
import ../rules/schedule { Schedule }
import ../state/desk
import ../state/staging
import ./stage

pub view HelpButtons(question: Question) {
  <div class="help"><Suggest question={question}/><CrossOut question={question}/></div>
}

view Suggest(question: Question) {
  var suggested: Schedule? = none
  live is_settled = help.is_settled(desk.deduced.fitting, question)

  fn suggest() {
    schedule = desk.take_suggestion(question) else return
    staging.stage(schedule)
    @suggested = schedule
    stage.bring_into_view()
  }

  <HelpButton
    kind={:suggestions}
    label="Suggest an experiment"
    icon={icons.lightbulb}
    is_disabled={@is_settled}
    on.take={suggest()}
  >
    if @is_settled {
      "This question is settled: only one card is left."
    } else if @suggested == desk.staged and not desk.experiments.has(desk.staged) {
      "Staged {desk.staged.size().with_noun("passenger", "passengers")}. Watch the replay to the end."
    } else {
      "Stages a test of this question, in place of your passengers."
    }
  </HelpButton>
}

view CrossOut(question: Question) {
  live crossed = cards_for(question).count(card => desk.crossing(card) is not none)
  live are_all_left = not help.has_ruled_out_a_card(desk.deduced.fitting, question)

  <HelpButton
    kind={:crossings}
    label="Cross out cards"
    icon={icons.strikethrough}
    is_disabled={@are_all_left}
    on.take={desk.cross_out(question)}
  >
    if @are_all_left {
      "All of these cards are left, so there's none to cross out."
    } else if @crossed > 0 {
      "{@crossed.with_noun("card is", "cards are")} crossed out. The crossings follow your notebook."
    } else {
      "Shows which of these cards your notebook has ruled out."
    }
  </HelpButton>
}

// A key can settle the question while this has the focus, which `disabled` would then drop.
view HelpButton(
  kind: Help,
  label: Str,
  icon: icons.Drawing,
  is_disabled: Bool,
  children: view(),
  on.take,
) {
  live has_price = not is_disabled and desk.dossier.costs_a_star(kind)

  <div class="help-kind">
    <button
      class="small"
      aria-label={label}
      aria-describedby="price-{kind.name} note-{kind.name}"
      aria-disabled={is_disabled}
      on.click={if not is_disabled { on.take() }}
    >
      <Icon name={icon}/>{label}
      if @has_price {
        <span id="price-{kind.name}" class="price">"Costs a star"</span>
      }
    </button>
    <p id="note-{kind.name}" role="status">children()</p>
  </div>
}
