// What a theory expects of a schedule, beside what really happens.
import ./building { replay }
import ./narration { Parting }
import ./policy { Policy }
import ./scene { Replay }
import ./schedule { Schedule }

pub data Prediction { replay: Replay, parting: Parting? }

// The real replay is passed in, so that the page needn't play it again for each change of cards.
pub fn predict(theory: Policy, schedule: Schedule, real: Replay) -> Prediction {
  expected = replay(theory, schedule)
  Prediction { parting: narration.parting(schedule, real, expected), replay: expected }
}
