// The case that's open, and what follows from it.
import ../rules/building
import ../rules/cases

pub live case = cases.numbered(1)
pub live staged = @case.opening
pub live real_replay = building.replay(@case.real, @staged)
