import ./state/desk
import ./state/playback
import ./views/tower { Tower }
import ./views/transport { Transport }

view Page() {
  <main class="dark">
    <h1>{desk.case.name}</h1>
    <div id="real" style.width="236px">
      <Tower
        title="The real thing"
        schedule={desk.staged}
        scene={desk.real_replay.at(playback.tick)}
      />
    </div>
    <Transport/>
  </main>
}
