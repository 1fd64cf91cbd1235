test "a kit is refused if it has a schedule too few, or is for another question" {
  set_time_limit(120s)
  expect Kit.checked(:stop_tie, proposed(:stop_tie)) is not none
  expect Kit.checked(:stop_tie, proposed(:stop_tie)[..1]) is none
  expect Kit.checked(:stop_tie, proposed(:parking)) is none
}
