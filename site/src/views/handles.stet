// Where each passenger's badge and arrowhead are on the timeline, and which of them a press means.
import ../rules/schedule { Passenger, Schedule }
import ./layout { eye_level, tick_x }

pub const badge_radius = 10
pub const badge_outline = 1.5
pub const arrowhead_width = 11.0
const arrowhead_length = 10

// An arrow runs from the badge at `start` to `tip`, and its head's base is at `tip + back`.
pub data Arrow { x: Int, start: Int, tip: Int, back: Int }

// Passengers who share a tick are fanned out across its column, and also down the cell if they
// share a floor.
pub fn arrow_of(schedule: Schedule, me: Passenger) -> Arrow {
  in_column = schedule.passengers.filter(other => other.trip.tick == me.trip.tick)
  in_cell = in_column.filter(other => other.trip.from == me.trip.from)
  Arrow {
    x: tick_x(me.trip.tick) + fan(in_column, me, 18),
    start: eye_level(me.trip.from) + fan(in_cell, me, 26),
    tip: eye_level(me.trip.to),
    back: if me.trip.to > me.trip.from { arrowhead_length } else { -arrowhead_length },
  }
}

fn fan(group: [Passenger], member: Passenger, room: Int) -> Int {
  rank = group.find(member) else panic("a passenger is in their own group")
  gap = min(room * 2 / 3, room / max(1, group.size - 1))
  gap * (2 * rank - group.size + 1) / 2
}

pub type Part = badge | arrowhead
pub data Handle { passenger: Passenger, part: Part }

// The handle that shows at a point, or else the nearest. Later passengers are drawn on top.
pub fn nearest(schedule: Schedule, x: F64, y: F64) -> Handle? {
  from_top = schedule.passengers.reversed()
    .flat_map(passenger => Part.all.map(part => Handle { passenger, part }))
  from_top.min_by(handle => distance(arrow_of(schedule, handle.passenger), handle.part, x, y))
}

// How far a point is outside a part's edges, which is zero anywhere on it.
fn distance(arrow: Arrow, part: Part, x: F64, y: F64) -> F64 {
  across = (x - F64(arrow.x)).abs()
  outside = match part {
    :badge => across.hypot(y - F64(arrow.start)) - F64(badge_radius) - badge_outline / 2.0
    :arrowhead => {
      (length, half_width) = (F64(arrowhead_length), arrowhead_width / 2.0)
      from_tip = if arrow.back > 0 { y - F64(arrow.tip) } else { F64(arrow.tip) - y }
      past_side = (across * length - from_tip * half_width) / length.hypot(half_width)
      max(past_side, max(-from_tip, from_tip - length))
    }
  }

  max(0.0, outside)
}
