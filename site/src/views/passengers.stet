// The staged passengers as a form, which does all that the timeline's gestures do.
import icons { Icon }
import ../rules/scene { Journey }
import ../rules/schedule {
  CallTick, Floor, Passenger, Schedule, Step, last_call_tick, lobby, top_floor,
}
import ../state/desk
import ../state/playback
import ../state/staging

// How soon after a 1 the second digit of 10 or 11 has to come.
const pairing_ms = 1000.0

pub view Passengers() {
  <section class="panel" aria-label="Passengers">
    <header>
      <h2>"Passengers"</h2>
      // Each of these two disables itself by its last step, and `disabled` would drop the focus.
      <button
        class="ghost icon small"
        aria-label="Undo"
        data-tip="Undo"
        aria-disabled={not staging.can_undo}
        on.click={staging.go_back()}
      >
        <Icon name={icons.undo_2}/>
      </button>
      <button
        class="ghost icon small"
        aria-label="Redo"
        data-tip="Redo"
        aria-disabled={not staging.can_redo}
        on.click={staging.go_forward()}
      >
        <Icon name={icons.redo_2}/>
      </button>
      <button
        class="ghost small"
        disabled={desk.staged.size() == 0}
        on.click={staging.stage(Schedule())}
      >
        "Clear"
      </button>
    </header>
    <ul tabindex="-1">
      for i, passenger in desk.staged.passengers {
        <Ticket passenger={passenger} journey={desk.real_replay.journey(i, playback.tick)}/>
      }
    </ul>
    if desk.staged.size() == 0 {
      <p class="muted">
        "Nobody is staged. Pick a dot on the timeline and then a destination, or add someone here."
      </p>
    }
    <button
      class="small"
      disabled={desk.staged.free_guest() is none}
      on.click={staging.add_passenger()}
    >
      <Icon name={icons.user_plus}/>"Add a passenger"
    </button>
  </section>
}

view Ticket(passenger: Passenger, journey: Journey) {
  live guest = passenger.guest
  live trip = passenger.trip

  <li class="guest-{@guest.name}">
    <strong>{@guest.title}</strong>
    <Picker
      caption="tick"
      name="{@guest.title}'s tick"
      low={0}
      high={last_call_tick}
      chosen={@trip.tick}
      on.pick={staging.put(@guest, schedule.Trip { ..@trip, tick: CallTick.of(value) else return })}
    />
    <Picker
      caption="from"
      name="{@guest.title}'s floor"
      low={lobby}
      high={top_floor}
      chosen={@trip.from}
      on.pick={staging.put(@guest, @trip.starting_on(Floor.of(value) else return))}
      on.keydown={staging.put(@guest, @trip.start_stepped(take_arrow(event) else return))}
    />
    <Picker
      caption="to"
      name="{@guest.title}'s destination"
      low={lobby}
      high={top_floor}
      chosen={@trip.to}
      on.pick={staging.put(@guest, @trip.ending_on(Floor.of(value) else return))}
      on.keydown={staging.put(@guest, @trip.end_stepped(take_arrow(event) else return))}
    />
    <button
      class="ghost icon small"
      aria-label="Remove {@guest.title}"
      on.click={staging.remove(@guest)}
    >
      <Icon name={icons.x}/>
    </button>
    <small>{progress(passenger, journey, playback.tick)}</small>
  </li>
}

view Picker(caption: Str, name: Str, low: Int, high: Int, chosen: Int, on.pick: Int, ...select) {
  // When the last key here was pressed, if it was a 1.
  var one_typed_at: F64? = none

  // Takes a digit from the browser, which would look for the next number that begins with it.
  fn take_digit(key: KeyEvent) {
    // Some keyboards need Shift for a digit.
    if key.key == "Shift" { return }
    follows_one = @one_typed_at.take() is some(then) and key.time_stamp - then <= pairing_ms
    if key.ctrl or key.alt or key.meta { return }
    digit = key.key.to_int() else return
    key.prevent_default()
    if digit == 1 { @one_typed_at = key.time_stamp }
    number = if follows_one and 10 + digit <= high { 10 + digit } else { digit }
    if low <= number <= high { on.pick(number) }
  }

  <label>
    {caption}
    <select
      aria-label={name}
      value={chosen}
      on.change={on.pick(value)}
      on.keydown={take_digit(event)}
      on.blur={@one_typed_at = none}
      ...
    >
      for number in low..=high {
        <option value="{number}">"{number}"</option>
      }
    </select>
  </label>
}

// Takes an arrow key from the browser, which would stop on the floor of the trip's other end.
fn take_arrow(key: KeyEvent) -> Step? {
  // With these an arrow opens the list, or goes to another page.
  if key.alt or key.meta { return none }
  step: Step = match key.key {
    "ArrowDown" | "ArrowRight" => 1
    "ArrowUp" | "ArrowLeft" => -1
    else => return none
  }

  key.prevent_default()
  if key.shift or key.ctrl { none } else { step }
}

fn progress(passenger: Passenger, journey: Journey, tick: Int) -> Text {
  called = passenger.trip.tick
  if tick < called { return "Not here yet" }
  if tick == called { return "Just called" }
  (boarded, car) =
    journey.boarding else return "Has waited {(tick - called).with_noun("tick", "ticks")}"
  waited = "Waited {(boarded - called).with_noun("tick", "ticks")} for {car.title}"
  if journey.arrival is some(arrival) { "{waited}, out at tick {arrival}" } else { waited }
}
