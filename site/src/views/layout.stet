// The towers and the timeline share these heights, so that a floor is one row across all of them.
import ../rules/schedule { Floor, top_floor }

pub const floor_height = 48
pub const roof_height = 40
pub const ground_level = roof_height + top_floor * floor_height
pub const picture_height = ground_level + 26

// The height of the slab that people stand on.
pub fn slab(floor: Floor) -> Int { ground_level - (floor - 1) * floor_height }

pub fn eye_level(floor: Floor) -> Int { slab(floor) - floor_height / 2 }

// The timeline has a column for each tick, after a margin for the floors' numbers.
pub const margin = 22
pub const tick_width = 30

pub fn tick_x(tick: Int) -> Int { margin + tick * tick_width + tick_width / 2 }
