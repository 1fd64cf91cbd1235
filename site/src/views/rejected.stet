// The reply to a wrong theory: the schedule that shows why, and a way to watch it.
import icons { Icon }
import ../rules/prediction { Prediction }
import ../rules/verdict { Rejection }
import ../state/desk
import ../state/playback
import ../state/staging
import ./legend { Legend }
import ./reply { ReplyDialog }
import ./sketch { Sketch }
import ./stage

pub view Rejected(rejection: Rejection, on.close, on.watch) {
  live predicted = Prediction { replay: rejection.expected, parting: rejection.parting }

  // The stage plays the player's cards, and while this is open only another tab can change them.
  live is_outdated = desk.theory != rejection.theory

  fn watch() {
    if not desk.has_theory(rejection.theory) { return }
    staging.stage(rejection.schedule)
    playback.play_to_parting()
    stage.bring_into_view()
    on.watch()
  }

  <ReplyDialog is_accepted={false} on.close={on.close()}>
    <p class="source">
      if rejection.experiment is some(number) {
        "Experiment {number} in your notebook already rules this theory out."
      } else {
        "The inspector tried your theory on this schedule, which is now in your notebook."
      }
    </p>
    <ul class="witnesses">
      for passenger in rejection.schedule.passengers {
        trip = passenger.trip
        <li class="guest-{passenger.guest.name}">
          <b>{passenger.guest.title}</b>" calls at tick {trip.tick}, from {trip.from} to {trip.to}."
        </li>
      }
    </ul>
    <Sketch
      schedule={rejection.schedule}
      seen={rejection.seen}
      predicted={@predicted}
      is_numbered={true}
    />
    <Legend class="key" symbols={[:line, :band, :stop]}/>
    <p class="finding">"At tick {rejection.parting.tick}, {rejection.parting.sentence}"</p>
    if @is_outdated {
      <p class="alert warning" role="alert">"Your cards were changed in another tab."</p>
    }
    <footer>
      <button autofocus={@is_outdated} on.click={on.close()}>"Back to my theory"</button>
      <button
        class="primary"
        autofocus={not @is_outdated}
        disabled={@is_outdated}
        on.click={watch()}
      >
        <Icon name={icons.play}/>"Watch it happen"
      </button>
    </footer>
  </ReplyDialog>
}
