import widgets/dialog
import widgets/toasts
import widgets/tooltips
import ./state/address
import ./state/desk
import ./state/keys
import ./views/board { Board }
import ./views/briefing { Briefing }
import ./views/how_to_play { HowToPlay }
import ./views/masthead { Masthead }
import ./views/notebook { Notebook }
import ./views/passengers { Passengers }
import ./views/stage { Stage }

view Page() {
  <main class="dark" on.keydown={keys.press(event)}>
    <Masthead/>
    if address.is_lost {
      <p class="alert warning">"There's no building at that address, so here is the first one."</p>
    }
    if desk.damage is some(damage) {
      which = if damage == :this_building { "this building" } else { "every building" }
      <p class="alert warning">
        "Your saved progress couldn't be read, so {which} starts afresh. Playing will replace it."
      </p>
    }
    <Briefing/>
    <Stage/>
    <div class="workbench">
      <Passengers/>
      <Board key={desk.case.number}/>
      <Notebook/>
    </div>
    if keys.shows_how_to_play { <HowToPlay on.close={keys.show_how_to_play(false)}/> }
    <dialog.ConfirmDialog/>
    <toasts.ToastList/>
    <tooltips.Tooltips/>
  </main>
}
