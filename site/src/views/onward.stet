// The way on from a solved case: to the next building, or to a random tower once all are solved.
import ../rules/cases
import ../state/address
import ../state/desk
import ./briefing

// The next story that isn't solved yet, going round to the first if need be.
live next_story: Int? = {
  numbers = cases.stories.map(story => Int(story.number))
  unsolved = numbers.filter(it => desk.stars_won(it) is none)
  if unsolved.first_where(it => it > desk.case.number) is some(later) {
    later
  } else {
    unsolved.first()
  }
}

pub view Onward(on.leave) {
  fn follow(click: PointerEvent, number: Int) {
    // With these a link opens somewhere else, and this page stays as it is.
    if click.ctrl or click.meta or click.shift or click.alt { return }
    click.prevent_default()
    address.open(number)
    leave()
  }

  fn try_random_tower() {
    address.open_random_tower()
    leave()
  }

  fn leave() {
    on.leave()
    briefing.bring_into_view()
  }

  if @next_story is some(number) {
    <a class="button primary" href={address.of(number)} autofocus on.click={follow(event, number)}>
      "Next building"
    </a>
  } else {
    <button class="primary" autofocus on.click={try_random_tower()}>"Try a random tower"</button>
  }
}
