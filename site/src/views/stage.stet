// The tower and the timeline, side by side, with their floors lined up.
import ../state/desk
import ../state/playback
import ./timeline { Timeline }
import ./tower { Tower }
import ./transport { Transport }

pub view Stage() {
  <section class="stage" aria-label="The elevators">
    <figure id="real">
      <figcaption>"The real thing"</figcaption>
      <Tower
        title="The real thing"
        schedule={desk.staged}
        scene={desk.real_replay.at(playback.tick)}
      />
    </figure>
    <figure class="chart">
      <figcaption>"Timeline"</figcaption>
      <Timeline/>
    </figure>
    <div class="controls"><Transport/></div>
  </section>
}
