// What a press on the timeline comes to, as the pointer moves from cell to cell.
import ./schedule { CallTick, Floor, Guest, Trip }

pub data Cell { tick: CallTick, floor: Floor }

// What the pointer has hold of. A newcomer who was clicked into place, and not dragged, is
// `undecided` until a second click gives their destination.
pub type Grip = newcomer | undecided | badge(Trip) | arrowhead(Trip)

pub data Gesture { guest: Guest, grip: Grip, start: Cell, now: Cell }

// The trip that letting go here would stage.
pub fn Gesture.trip(self) -> Trip? {
  match @grip {
    :newcomer | :undecided => {
      if @now.floor == @start.floor { return none }
      Trip { tick: @start.tick, from: @start.floor, to: @now.floor }
    }
    :badge(held) => Trip { ..held.starting_on(@now.floor), tick: @now.tick }
    :arrowhead(held) => if @now.floor == held.from { held } else { held.ending_on(@now.floor) }
  }
}

// What's left of the gesture once the pointer is let go.
pub fn Gesture.released(self) -> Gesture? {
  if @grip == :newcomer and @trip() is none { Gesture { ..self, grip: :undecided } } else { none }
}
