import ./cases
import ./schedule { trip }

test "the hotel's opening settles where the cars wait, and a call on 4 settles the favorite" {
  hotel = cases.numbered(1)
  experiments = [hotel.opening, Schedule.of([trip(0, 1, 2)]), Schedule.of([trip(0, 4, 1)])]
  expect suspects_left(hotel.real, hotel.suspects(), experiments) == [8, 2, 2, 1]
}

test "every story's opening gives something away, and leaves something for the player to stage" {
  for story in cases.stories {
    if story.opening.size() == 0 { continue }
    counts = suspects_left(story.real, story.suspects(), [story.opening])
    expect 1 < counts[1] < counts[0]
  }
}
