import json

test "a guest keeps their name when an earlier one is removed, and the gap is filled first" {
  var schedule = Schedule.of([trip(0, 1, 2), trip(1, 2, 3), trip(2, 3, 4)])
  schedule.remove(:cal)
  expect schedule.trip_of(:dot) == trip(2, 3, 4)
  expect schedule.free_guest() == Guest.cal

  schedule.put(:cal, trip(5, 7, 1))
  expect schedule == Schedule.of([trip(0, 1, 2), trip(5, 7, 1), trip(2, 3, 4)])
}

test "a full schedule has no free guest" {
  schedule = Schedule.of(List.filled(9, trip(0, 1, 2)))
  expect schedule.size() == 6 and schedule.free_guest() is none
}

test "a schedule agrees with a plain map" (changes: List<(Guest, Trip?)>) {
  var schedule = Schedule(), model = Map<Guest, Trip?>()
  for (guest, wanted) in changes {
    if wanted is some(staged) { schedule.put(guest, staged) } else { schedule.remove(guest) }
    model[guest] = wanted
    for other, expected in model { expect schedule.trip_of(other) == expected }
    expect schedule.size() == model.count((_, staged) => staged is not none)
  }
}

test "moving one end of a trip onto the other turns it around" {
  expect trip(3, 2, 6).starting_on(6) == trip(3, 6, 2)
  expect trip(3, 2, 6).ending_on(2) == trip(3, 6, 2)
  expect trip(3, 2, 6).starting_on(1) == trip(3, 1, 6)
  expect trip(3, 2, 6).ending_on(1) == trip(3, 2, 1)
}

test "a saved schedule that breaks the rules isn't read" {
  bea = `{"guest":"bea","trip":{"tick":0,"from":1,"to":2}}`
  expect json.try_decode<Schedule>("\{\"passengers\":[{bea}]}") == Schedule.of([trip(0, 1, 2)])
  expect json.try_decode<Schedule>("\{\"passengers\":[{bea},{bea}]}") is none
  expect json.try_decode<Schedule>("\{\"passengers\":[{bea.replace("2", "1")}]}") is none
}
