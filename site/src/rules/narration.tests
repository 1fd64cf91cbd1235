import ./building
import ./policy { Policy }
import ./schedule { trip }

test "each tick is told" {
  staged = Schedule.of([trip(0, 3, 2), trip(5, 6, 7)])
  replay = building.replay(Policy {}, staged)
  expect List.filled_by(10, tick => events(staged, replay, tick)) == [
    "Bea calls from 3.",
    "Amber rises to 3.",
    "Amber opens on 3. Bea boards Amber.",
    "Amber sinks to 2.",
    "Amber opens on 2. Bea gets out.",
    "Cal calls from 6.",
    "Jade opens on 6. Cal boards Jade.",
    "Jade rises to 7.",
    "Jade opens on 7. Cal gets out.",
    "Nothing moves.",
  ]
}
