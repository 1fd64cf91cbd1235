// This repeats the build's check, in case the line that asks for it slips.
test "each kit is enough for its question" {
  set_time_limit(120s)
  for question in Question.all { expect is_enough(question, kit_for(question)) }
}

test "a kit isn't enough with a schedule too few, or for another question" {
  set_time_limit(120s)
  expect not is_enough(:stop_tie, kit_for(:stop_tie)[..1])
  expect not is_enough(:stop_tie, kit_for(:parking))
}
