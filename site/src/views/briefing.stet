// The case's name and complaint, and how far the player has narrowed it down.
import ../state/desk

var is_wanted = false

// Takes the page to its top, with the focus on the building's name. A task does it, since a handler
// can't move the focus once its own control has gone.
pub fn bring_into_view() { @is_wanted = true }

pub view Briefing() {
  task come_into_view {
    run while @is_wanted

    // As a dialog goes, the page is put back where it was.
    await next_draw()
    Window.focus("building")
    Window.scroll("html", 0, 0)
    @is_wanted = false
  }

  <header>
    <hgroup>
      <h1 id="building" tabindex="-1">{desk.case.name}</h1>
      <p>"“{desk.case.complaint}”"</p>
    </hgroup>
    <Suspects/>
  </header>
}

view Suspects() {
  live total = desk.deduced.suspects_left[0].size
  live left = desk.deduced.fitting.size

  // Each halving of the suspects fills the same length of the bar.
  live progress = 1.0 - F64(@left).ln() / F64(@total).ln()

  <div class="suspects">
    <p role="status">
      <b>{@left.with_commas()}</b>
      " of {@total.with_commas()} policies {if @left == 1 { "fits" } else { "fit" }} what you've seen"
    </p>
    <div class="bar"><div style.width="{(100.0 * @progress).round()}%"></div></div>
  </div>
}
