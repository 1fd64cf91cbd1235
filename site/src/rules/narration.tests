import ./building
import ./policy { Policy }
import ./schedule { trip }

test "each tick is told" {
  staged = Schedule.of([trip(0, 3, 2), trip(5, 6, 7)])
  replay = building.replay(Policy {}, staged)
  expect List.filled_by(10, tick => events(staged, replay, tick)) == [
    "Bea calls from 3.",
    "Amber rises to 3.",
    "Amber opens on 3. Bea boards Amber.",
    "Amber sinks to 2.",
    "Amber opens on 2. Bea gets out.",
    "Cal calls from 6.",
    "Jade opens on 6. Cal boards Jade.",
    "Jade rises to 7.",
    "Jade opens on 7. Cal gets out.",
    "Nothing moves.",
  ]
}

test "scenes have a contrast exactly when they differ" (
  real: Policy,
  theory: Policy,
  trips: List<schedule.Trip>,
) {
  staged = Schedule.of(trips)
  (one, other) = (building.replay(real, staged), building.replay(theory, staged))
  for tick in 0..=one.last_tick() {
    expect (contrast(staged, one.at(tick), other.at(tick)) is none)
      == (one.at(tick) == other.at(tick))
  }
}

test "a contrast can be about a passenger alone" {
  open = Cab { floor: 4, is_open: true }
  real = Scene { amber: open, jade: open, places: [:riding(:amber)] }
  theory = Scene { ..real, places: [:riding(:jade)] }
  expect contrast(Schedule.of([trip(0, 4, 1)]), real, theory)
    == "Bea is in Amber, but your theory has Bea in Jade."
}

test "a parting's two halves are each borne out by that tower's description" (
  real: Policy,
  theory: Policy,
  trips: List<schedule.Trip>,
) {
  staged = Schedule.of(trips)
  (one, other) = (building.replay(real, staged), building.replay(theory, staged))
  parted = parting(staged, one, other) else return
  (seen, rest) = parted.sentence.cut_text(", but your theory has ")
  expected = "{seen.cut(' ').0} is {(rest else "").cut(' ').1 else ""}"
  (real_tower, theory_tower) =
    (describe(staged, one.at(parted.tick)), describe(staged, other.at(parted.tick)))
  expect real_tower.contains("{seen}.") and not theory_tower.contains("{seen}.")
  expect theory_tower.contains(expected) and not real_tower.contains(expected)
}
