// The tower and the timeline, side by side, with their floors lined up.
import icons { Icon }
import ../state/desk
import ../state/playback
import ./how_to_play { Steps }
import ./legend { Legend, Symbol }
import ./timeline { Timeline }
import ./tower { EmptyTower, Tower }
import ./transport { Commentary, Transport }

pub view Stage() {
  live symbols: List<Symbol> = if desk.theory is none {
    [:stop, :wait]
  } else {
    [:stop, :wait, :band]
  }

  <section id="stage" class="stage" aria-label="The elevators">
    <figure id="real">
      <figcaption>"The real thing"</figcaption>
      <Tower
        title="The real thing"
        schedule={desk.staged}
        scene={desk.real_replay.at(playback.tick)}
      />
    </figure>
    <figure id="theory" class.parted={playback.seen_parting is not none}>
      <figcaption>"Your theory"</figcaption>
      <Blueprint/>
    </figure>
    <figure class="chart">
      <figcaption>"Timeline" <Legend symbols={@symbols}/></figcaption>
      <Timeline/>
    </figure>
    <div class="controls"><Transport/></div>
    <div id="remarks" class="remarks">
      <Commentary/>
      <Comparison/>
    </div>
    if desk.case.number == 1 and desk.experiments.is_empty() {
      <aside class="welcome" class.under-way={playback.tick > 0}>
        <h2>"Why did the elevator do that?"</h2>
        <Steps/>
      </aside>
    }
  </section>
}

// On a phone the whole stage doesn't fit. If not even these two do, the towers matter more.
pub fn bring_into_view() {
  Window.scroll_into_view("remarks")
  Window.scroll_into_view("real")
}

view Blueprint() {
  if desk.prediction is some(predicted) {
    <Tower title="Your theory" schedule={desk.staged} scene={predicted.replay.at(playback.tick)}/>
  } else {
    <EmptyTower/>
    <p class="vacancy">
      "Choose {desk.cards_missing.with_noun("more card", "more cards")} below, and your theory will run here."
    </p>
  }
}

view Comparison() {
  <p class="comparison" role="status">
    if desk.theory is not none and desk.staged.size() > 0 {
      if playback.seen_parting is some(parted) {
        <button class="link mismatch" on.click={playback.seek(parted.tick)}>
          <Icon name={icons.split}/>"They part at tick {parted.tick}."
        </button>
        " {parted.sentence}"
      } else if playback.is_at_end {
        <span class="match"><Icon name={icons.check}/>"Your theory matches on this schedule."</span>
      }
    }
  </p>
}
