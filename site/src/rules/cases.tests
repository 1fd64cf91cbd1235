test "each story is found by its number" {
  expect stories.size == last_story
  for number in 1..=last_story { expect numbered(number).number == number }
}

test "the real policy is a suspect exactly once" {
  expect stories.map(story => story.suspects().size) == [8, 8, 8, 24, 48, 48, 256, 1536]
  for story in stories {
    expect story.suspects().count(suspect => suspect == story.real) == 1
  }
}

test "no two towers have the same policy" {
  set_time_limit(120s)
  towers = List.filled_by(tower_count, i => numbered(first_tower + i).real)
  expect Set.of(towers).size == all_policies().size
}

test "numbers between the stories and the towers aren't cases" {
  expect [0, 1, 8, 9, 999, 1000, 2535, 2536].filter(n => CaseNumber.of(n) is not none)
    == [1, 8, 1000, 2535]
}

// Shared addresses and saved notebooks hold only a case's number. If one of the tests below fails,
// they now lead to another puzzle, so put the numbering back, and give any new cases new numbers.

fn habits_of(number: CaseNumber) -> Text {
  real = numbered(number).real
  "{real.dispatch.name} {real.favorite.name} {real.momentum.name} {real.priority.name} {real.stop_tie.name} {real.on_the_way.name} {real.parking.name}"
}

test habits_of {
  1    => "closest jade turns nearest higher anyone middle"
  2    => "least_busy amber turns nearest higher anyone lobby"
  3    => "zones amber finishes longest_wait higher express stays"
  4    => "zones amber finishes nearest lower same_way ends"
  5    => "take_turns jade turns newest higher express lobby"
  6    => "closest amber turns farthest lower same_way middle"
  7    => "least_busy jade finishes newest higher anyone ends"
  8    => "take_turns amber finishes longest_wait lower same_way lobby"
  1000 => "least_busy jade turns nearest higher express stays"
  1001 => "closest amber turns nearest higher anyone lobby"
  1234 => "take_turns jade finishes nearest higher anyone middle"
  2535 => "zones amber turns nearest lower anyone ends"
}

// This spells out the order of the habits, so that it also fails if a type's cases are reordered.
test "every tower keeps the policy that its number was shared with" {
  set_time_limit(120s)
  for number in 1000..=2535 {
    code = number * 953 % 1536
    expect habits_of(number)
      == [
        ["closest", "least_busy", "take_turns", "zones"][code / 384],
        ["amber", "jade"][code / 192 % 2],
        ["finishes", "turns"][code / 96 % 2],
        ["nearest", "longest_wait", "newest", "farthest"][code / 24 % 4],
        ["higher", "lower"][code / 12 % 2],
        ["anyone", "same_way", "express"][code / 4 % 3],
        ["stays", "lobby", "middle", "ends"][code % 4],
      ].join(" ")
  }
}
