// The title, and the way to every building.
import icons { Icon }
import ../rules/cases
import ../state/address
import ../state/desk
import ../state/keys
import ./stars { Stars }

pub view Masthead() {
  <header>
    <p class="brand">
      <svg viewBox="0 0 20 24" aria-hidden="true">
        <path class="car-amber" d="M 10 1 l 8 9.5 H 2 Z"/>
        <path class="car-jade" d="M 10 23 l 8 -9.5 H 2 Z"/>
      </svg>
      "The Elevator's Private Policy"
    </p>
    <nav aria-label="Buildings">
      for story in cases.stories {
        <FloorButton number={story.number} name={story.name}/>
      }
    </nav>
    <button class="ghost small" aria-label="Random tower" on.click={address.open_random_tower()}>
      <Icon name={icons.dices}/><span class="wide-only">"Random tower"</span>
    </button>
    <button class="ghost small" aria-label="How to play" on.click={keys.show_how_to_play(true)}>
      <Icon name={icons.circle_question_mark}/><span class="wide-only">"How to play"</span>
    </button>
  </header>
}

// The stories are laid out like the buttons in an elevator, and light up once they're solved.
view FloorButton(number: Int, name: Str) {
  live stars = desk.stars_won(number)

  <a
    href={address.of(number)}
    data-tip={name}
    aria-label={if @stars is some(count) { "{name}, solved with {count} of 3 stars" } else { name }}
    aria-current={if desk.case.number == number { "page" }}
    class.solved={@stars is not none}
  >
    "{number}"
    if @stars is some(count) { <span class="score"><Stars count={count}/></span> }
  </a>
}
