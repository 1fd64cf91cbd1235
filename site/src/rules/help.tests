import ./cases
import ./evidence { suspects_left }
import ./policy { all_policies }
import ./schedule { Trip, trip }

// The most suggestions that it takes to settle a question, whichever of these policies is real.
fn most_suggestions(fitting: [Policy], question: Question) -> Int {
  schedule = suggestion(fitting, question) else {
    expect fitting.all(policy => policy.card(question) == fitting[0].card(question))
    return 0
  }

  expect 1 <= schedule.size() <= 3
  var unseen: List<Policy> = fitting, most = 0
  while unseen.first() is some(real) {
    alike = suspects_left(real, unseen, [schedule])[1]
    expect alike.size < fitting.size
    most = max(most, 1 + most_suggestions(alike, question))
    unseen.retain(policy => not alike.has(policy))
  }

  most
}

// Every tower starts with the same suspects as the last story, so this tries them all.
test "from an empty notebook, five suggestions at most settle any question in any building" {
  set_time_limit(120s)
  story = cases.stories[each(0..cases.last_story)]
  for question in story.hidden {
    expect 1 <= most_suggestions(story.suspects(), question) <= 5
  }
}

test "they do so after any other experiment too" (real: Policy, question: Question, first: Trip) {
  set_time_limit(120s)
  var fitting = suspects_left(real, all_policies(), [Schedule.of([first])])[1]
  for _ in 0..5 {
    schedule = suggestion(fitting, question) else break
    narrower = suspects_left(real, fitting, [schedule])[1]
    expect narrower.size < fitting.size
    fitting = narrower
  }

  expect fitting.all(policy => policy.card(question) == real.card(question))
}

test "an experiment that would only bear on other questions is passed over" {
  // In the kit's first schedule Jade goes down to 3, and on to 2 and 1, so it meets no tie.
  // In the second it opens on 6, and then has stops on 7 and 5.
  known = Policy { dispatch: :take_turns, favorite: :jade, momentum: :finishes }
  fitting = known.variations([:stop_tie, :parking])
  kit = kit_for(:stop_tie)
  expect kit.all(schedule => is_telling(fitting, schedule))
  expect suggestion(fitting, :stop_tie) == kit[1]
}
