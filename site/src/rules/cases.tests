test "each story is found by its number" {
  expect stories.size == last_story
  for number in 1..=last_story { expect numbered(number).number == number }
}

test "the real policy is a suspect exactly once" {
  expect stories.map(story => story.suspects().size) == [8, 8, 8, 24, 48, 48, 256, 1536]
  for story in stories {
    expect story.suspects().count(suspect => suspect == story.real) == 1
  }
}

test "no two towers have the same policy" {
  set_time_limit(120s)
  towers = List.filled_by(tower_count, i => numbered(first_tower + i).real)
  expect Set.of(towers).size == all_policies().size
}

test "numbers between the stories and the towers aren't cases" {
  expect [0, 1, 8, 9, 999, 1000, 2535, 2536].filter(n => CaseNumber.of(n) is not none)
    == [1, 8, 1000, 2535]
}
