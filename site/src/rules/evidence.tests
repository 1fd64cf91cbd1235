import ./cases
import ./schedule { trip }

fn counts_after(case: cases.Case, experiments: [Schedule]) -> List<Size> {
  deduce(case, experiments).suspects_left.map(left => left.size)
}

test "the hotel's opening settles where the cars wait, and a call on 4 settles the favorite" {
  hotel = cases.numbered(1)
  experiments = [hotel.opening, Schedule.of([trip(0, 1, 2)]), Schedule.of([trip(0, 4, 1)])]
  expect counts_after(hotel, experiments) == [8, 2, 2, 1]
}

test "every story's opening gives something away, and leaves something for the player to stage" {
  for story in cases.stories {
    if story.opening.size() == 0 { continue }
    counts = counts_after(story, [story.opening])
    expect 1 < counts[1] < counts[0]
  }
}

// These figures came from a separate program, written from the words of the cards and "How to
// play".
fn counts_in(number: cases.CaseNumber) -> List<Size> {
  case = cases.numbered(number)
  counts_after(case, [
    case.opening,
    Schedule.of([trip(0, 4, 1)]),
    Schedule.of([trip(0, 2, 7), trip(2, 3, 1)]),
    Schedule.of([
      trip(0, 4, 6), trip(1, 3, 4), trip(1, 1, 4), trip(2, 2, 4), trip(2, 7, 1), trip(11, 5, 2),
    ]),
  ])
}

test counts_in {
  1    => [8, 2, 1, 1, 1]
  2    => [8, 6, 4, 2, 2]
  3    => [8, 6, 6, 6, 1]
  4    => [24, 8, 8, 4, 2]
  5    => [48, 24, 24, 24, 2]
  6    => [48, 24, 24, 16, 2]
  7    => [256, 48, 32, 16, 8]
  8    => [1536, 1536, 576, 96, 54]
  1000 => [1536, 1536, 384, 96, 6]
  2535 => [1536, 1536, 576, 16, 1]
}
