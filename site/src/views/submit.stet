// Sends the theory to the inspector, and shows what comes back.
import icons { Icon }
import widgets/dialog
import ../rules/policy { Question }
import ../rules/prediction { Prediction }
import ../rules/verdict { Rejection, Reply }
import ../state/address
import ../state/desk
import ../state/playback
import ../state/staging
import ./briefing
import ./legend { Legend }
import ./sketch { Sketch }
import ./stage
import ./stars { Stars }
import ./wording { asking, face_of, help_named }

pub view Submit() {
  var reply: Reply? = none

  fn submit() {
    theory = desk.theory else return
    open(desk.submit(theory))
  }

  // The focus starts on a button at the dialog's end, and the browser scrolls down to that.
  fn open(shown: Reply) {
    @reply = shown
    Window.scroll("reply", 0, 0)
  }

  // A dialog gives the focus back to the button that opened it, but that may since have been
  // replaced or disabled.
  fn dismiss() {
    @reply = none
    if desk.dossier.is_solved {
      Window.focus("read-policy")
    } else if desk.theory is not none {
      Window.focus("submit")
    } else {
      Window.focus_match("#habits [aria-selected=true]", 0)
    }
  }

  <span class="stakes">
    if desk.dossier.is_solved { "Solved" } else { "Worth" }
    <Stars count={desk.dossier.stars()}/>
  </span>
  if desk.dossier.is_solved {
    <button id="read-policy" class="small" on.click={open(:accepted)}>"Read the policy"</button>
  } else {
    <button id="submit" class="primary small" disabled={desk.theory is none} on.click={submit()}>
      <Icon name={icons.stamp}/>"Submit theory"
    </button>
  }
  match @reply {
    none => {}
    some(:accepted) => <Solved
      on.close={dismiss()}
      on.leave={
        @reply = none
        briefing.bring_into_view()
      }
    />
    some(:rejected(rejection)) => <Rejected
      rejection={rejection}
      on.close={dismiss()}
      on.watch={@reply = none}
    />
  }
}

view Rejected(rejection: Rejection, on.close, on.watch) {
  live predicted = Prediction { replay: rejection.expected, parting: rejection.parting }

  // The stage plays the player's cards, and while this is open only another tab can change them.
  live is_outdated = desk.theory != rejection.theory

  fn watch() {
    if not desk.has_theory(rejection.theory) { return }
    staging.stage(rejection.schedule)
    playback.play_to_parting()
    stage.bring_into_view()
    on.watch()
  }

  <dialog.Dialog id="reply" class="reply" aria-label="Rejected" on.close={on.close()}>
    <h2 class="stamp rejected">"Rejected"</h2>
    <p class="source">
      if rejection.experiment is some(number) {
        "Experiment {number} in your notebook already rules this theory out."
      } else {
        "The inspector tried your theory on this schedule, which is now in your notebook."
      }
    </p>
    <ul class="witnesses">
      for passenger in rejection.schedule.passengers {
        trip = passenger.trip
        <li class="guest-{passenger.guest.name}">
          <b>{passenger.guest.title}</b>" calls at tick {trip.tick}, from {trip.from} to {trip.to}."
        </li>
      }
    </ul>
    <Sketch
      schedule={rejection.schedule}
      seen={rejection.seen}
      predicted={@predicted}
      is_numbered={true}
    />
    <Legend class="key" symbols={[:line, :band, :stop]}/>
    <p class="finding">"At tick {rejection.parting.tick}, {rejection.parting.sentence}"</p>
    if @is_outdated {
      <p class="alert warning" role="alert">"Your cards were changed in another tab."</p>
    }
    <footer>
      <button autofocus={@is_outdated} on.click={on.close()}>"Back to my theory"</button>
      <button
        class="primary"
        autofocus={not @is_outdated}
        disabled={@is_outdated}
        on.click={watch()}
      >
        <Icon name={icons.play}/>"Watch it happen"
      </button>
    </footer>
  </dialog.Dialog>
}

view Solved(on.close, on.leave) {
  fn follow(click: PointerEvent, number: Int) {
    // With these a link opens somewhere else, and this page stays as it is.
    if click.ctrl or click.meta or click.shift or click.alt { return }
    click.prevent_default()
    address.open(number)
    on.leave()
  }

  <dialog.Dialog id="reply" class="reply" aria-label="Solved" on.close={on.close()}>
    <h2 class="stamp solved">"Declassified"</h2>
    <p class="score"><Stars count={desk.dossier.stars()}/></p>
    <p class="tally">
      "{desk.case.name}, solved with {desk.dossier.rejected.size.with_noun("rejected theory", "rejected theories")}."
    </p>
    if help_named(desk.dossier.help_taken) is some(kinds) {
      <p class="aid">"Help taken: {kinds}."</p>
    }
    <dl>
      for question in Question.all {
        face = face_of(desk.case.real.card(question))
        <div class.uncovered={desk.case.hidden.has(question)}>
          <dt>{asking(question).label}</dt>
          <dd><Icon name={face.icon}/>{face.title}</dd>
        </div>
      }
    </dl>
    <footer>
      <button on.click={on.close()}>"Stay here"</button>
      if desk.next_story is some(number) {
        <a
          class="button primary"
          href={address.of(number)}
          autofocus
          on.click={follow(event, number)}
        >
          "Next building"
        </a>
      } else {
        <button
          class="primary"
          autofocus
          on.click={
            address.open_random_tower()
            on.leave()
          }
        >
          "Try a random tower"
        </button>
      }
    </footer>
  </dialog.Dialog>
}
