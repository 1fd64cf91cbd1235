// The case's name and complaint, and how far the player has narrowed it down.
import ../state/desk

pub view Briefing() {
  <header>
    <hgroup>
      <h1 id="building" tabindex="-1">{desk.case.name}</h1>
      <p>"“{desk.case.complaint}”"</p>
    </hgroup>
    <Suspects/>
  </header>
}

// Takes the page to its top, with the focus on the building's name.
pub action bring_into_view() {
  restart if running

  // As a dialog goes, the page is put back where it was.
  await next_draw()
  Window.focus("building")
  Window.scroll("html", 0, 0)
}

view Suspects() {
  live total = desk.suspects_left[0].size
  live left = desk.fitting.size

  // Each halving of the suspects fills the same length of the bar.
  live progress = 1.0 - F64(@left).ln() / F64(@total).ln()

  <div class="suspects">
    <p role="status">
      <b>{@left.with_commas()}</b>
      " of {@total.with_commas()} policies {if @left == 1 { "fits" } else { "fit" }} what you've seen"
    </p>
    <div class="bar"><div style.width="{(100.0 * @progress).round()}%"></div></div>
  </div>
}
