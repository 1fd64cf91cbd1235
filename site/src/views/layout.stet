// The towers and the timeline share these heights, so that a floor is one row across all of them.
import ../rules/gesture { Cell }
import ../rules/schedule { Floor, last_call_tick, lobby, top_floor }

pub const floor_height = 48
pub const roof_height = 40
pub const ground_level = roof_height + top_floor * floor_height
pub const picture_height = ground_level + 26

// The height of the slab that people stand on.
pub fn slab(floor: Floor) -> Int { ground_level - (floor - 1) * floor_height }

pub fn eye_level(floor: Floor) -> Int { slab(floor) - floor_height / 2 }

// A column for each tick, from `left` onward, with `count` of them to each `width`.
pub data Columns { left: Int, width: Int, count: Int } where count >= 1

pub fn Columns.edge(self, tick: Int) -> Int { @left + tick * @width / @count }

pub fn Columns.middle(self, tick: Int) -> Int { @left + (2 * tick + 1) * @width / (2 * @count) }

// The timeline's come after a margin for the floors' numbers.
pub const margin = 22
pub const tick_width = 30
pub const timeline_columns = Columns { left: margin, width: tick_width, count: 1 }

pub fn tick_x(tick: Int) -> Int { timeline_columns.middle(tick) }

pub const staging_width = (last_call_tick + 1) * tick_width

// Whether a point of the timeline is in the part where passengers can be placed.
pub fn is_stageable(x: F64, y: F64) -> Bool {
  F64(margin) <= x < F64(margin + staging_width) and F64(roof_height) <= y < F64(ground_level)
}

pub fn nearest_cell(x: F64, y: F64) -> Cell {
  column = ((x - F64(margin)) / F64(tick_width)).floor()
  row = ((y - F64(roof_height)) / F64(floor_height)).floor()
  Cell {
    tick: column.to_int_clamped(0, last_call_tick),
    floor: top_floor - row.to_int_clamped(0, top_floor - lobby),
  }
}
