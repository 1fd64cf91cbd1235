// Every experiment so far, newest first, with what it ruled out and whether the theory explains it.
import icons { Icon }
import widgets/dialog
import ../rules/building
import ../rules/prediction { predict }
import ../rules/schedule { Schedule }
import ../state/desk
import ../state/playback
import ../state/staging
import ./sketch { Sketch }

pub view Notebook() {
  <section class="panel" aria-label="Notebook">
    <header>
      <h2>"Notebook"</h2>
      <button class="ghost small" on.click={start_over()}>"Start this case over"</button>
    </header>
    if desk.experiments.is_empty() {
      <p class="muted">
        "Each schedule that you watch to the end is kept here, and checked against your theory."
      </p>
    }
    <ol>
      for i in reverse 0..desk.experiments.size key i {
        <Entry
          number={i + 1}
          schedule={desk.experiments[i]}
          ruled_out={desk.deduced.suspects_left[i].size - desk.deduced.suspects_left[i + 1].size}
        />
      }
    </ol>
  </section>
}

action start_over() {
  skip if running

  number = desk.case.number
  detail = "This erases its notebook, your passengers, your theory, any help and its stars."
  is_sure = await dialog.confirm(
    "Start this case over?",
    detail: detail,
    accept: "Start over",
    is_destructive: true,
  )
  if is_sure and desk.case.number == number { desk.start_over() }
}

view Entry(number: Int, schedule: Schedule, ruled_out: Int) {
  live seen = building.replay(desk.case.real, schedule)
  live predicted = desk.theory.map(theory => predict(theory, schedule, @seen))

  fn open() {
    staging.stage(schedule)
    playback.seek(playback.last_tick)
    Window.scroll_into_view("stage")
  }

  <li>
    <button class="plain" aria-current={schedule == desk.staged} on.click={open()}>
      <b>"Experiment {number}"</b>
      <Sketch schedule={schedule} seen={@seen} predicted={@predicted}/>
      <span class="yield">
        if ruled_out == 0 { "Nothing new" } else { "Ruled out {ruled_out.with_commas()}" }
      </span>
      if @predicted?.parting is some(parted) {
        <span class="fit mismatch"><Icon name={icons.split}/>"Parts at tick {parted.tick}"</span>
        <span class="difference">{parted.sentence}</span>
      } else if @predicted is not none {
        <span class="fit match"><Icon name={icons.check}/>"Fits your theory"</span>
      }
    </button>
  </li>
}
