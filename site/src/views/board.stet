// The theory: a tab for each question, and that question's cards to choose from.
import icons { Icon }
import widgets/tabs
import ../rules/help
import ../rules/policy { Card, Question, cards_for }
import ../state/desk
import ./help_buttons { HelpButtons }
import ./submit { Submit }
import ./wording { asking, face_of }

pub view Board() {
  var open = desk.case.hidden.first() else panic("every case hides something")

  <section class="panel" aria-label="Your theory">
    <header><h2>"Your theory"</h2><Submit/></header>
    <tabs.Tabs
      id="habits"
      class="slots"
      aria-label="Habits"
      items={Question.all}
      selected={@open}
      on.select={@open = value}
    >
      view label(question) { <Slot question={question}/> }
    </tabs.Tabs>
    <tabs.Panel id="habits" class="hand"><Hand question={@open}/></tabs.Panel>
  </section>
}

fn is_given(question: Question) -> Bool { not desk.case.hidden.has(question) }

// The card that answers a question: the building's own if it's given, or else the player's.
fn card_in_play(question: Question) -> Card? {
  if is_given(question) { desk.case.real.card(question) } else { desk.dossier.card(question) }
}

view Slot(question: Question) {
  <span
    class="slot"
    class.given={is_given(question)}
    class.unanswered={card_in_play(question) is none}
    class.settled={not is_given(question) and help.is_settled(desk.deduced.fitting, question)}
  >
    <small>
      if is_given(question) { <Icon name={icons.lock}/> }
      {asking(question).label}
    </small>
    <b>
      if card_in_play(question) is some(card) { {face_of(card).title} } else { "?" }
    </b>
    if not is_given(question) {
      <span class="left">
        "{help.cards_left(desk.deduced.fitting, question)} of {cards_for(question).size} left"
      </span>
    }
  </span>
}

view Hand(question: Question) {
  <h3>{asking(question).question}</h3>
  <div class="cards">
    for card in cards_for(question) key face_of(card).title {
      <Habit card={card}/>
    }
  </div>
  if is_given(question) {
    <p class="tip">"This building admits to this habit, so it's already in your theory."</p>
  } else {
    <HelpButtons key={question} question={question}/>
    <details class="tip" key={question}>
      <summary>"How could I test this?"</summary>
      {asking(question).tip}
    </details>
  }
}

view Habit(card: Card) {
  live face = face_of(card)
  live crossing = desk.crossing(card).map(number => "Ruled out after experiment {number}")

  <button
    class="plain habit"
    class.crossed={@crossing is not none}
    aria-label={@face.title}
    aria-description={if @crossing is some(words) { "{words}. {@face.text}" } else { @face.text }}
    aria-pressed={card_in_play(card.question()) == card}
    disabled={is_given(card.question())}
    on.click={desk.choose(card)}
  >
    <b><Icon name={@face.icon}/>{@face.title}</b>
    <span>{@face.text}</span>
    if @crossing is some(words) { <small>{words}</small> }
  </button>
}
