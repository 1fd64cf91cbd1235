// The experiments that can be suggested. Each question has a kit of them that settles it, whatever
// the building's other habits are.
import ./building { replay }
import ./evidence { fits_all }
import ./policy { Card, Policy, Question, all_policies }
import ./scene { Replay }
import ./schedule { Schedule, trip }

pub type Kit { pub readonly question: Question, pub readonly schedules: List<Schedule> }
  claim @schedules.size <= 5 and every schedule in @schedules { 1 <= schedule.size() <= 3 }
  claim settles(@question, @schedules)

// Two policies look alike on all of these schedules only if they answer the question alike.
pub spec fn settles(question: Question, schedules: [Schedule]) -> Bool {
  every one: Policy {
    every other: Policy {
      if fits_all(one, other, schedules) { one.card(question) == other.card(question) }
    }
  }
}

// A random search found these, favoring few passengers and short replays. It needs no proof, since
// `Kit.checked` tries what it found.
table proposed(question: Question) -> List<Schedule> {
  :dispatch   => [
    Schedule.of([trip(0, 3, 4), trip(1, 4, 3)]),
    Schedule.of([trip(0, 4, 5), trip(5, 5, 4)]),
  ]
  :favorite   => [Schedule.of([trip(0, 4, 3)])]
  :momentum   => [
    Schedule.of([trip(0, 3, 1), trip(0, 5, 6), trip(1, 3, 4)]),
    Schedule.of([trip(0, 3, 5), trip(1, 6, 5), trip(1, 3, 2)]),
  ]
  :priority   => [
    Schedule.of([trip(0, 6, 4), trip(1, 2, 4), trip(1, 6, 7)]),
    Schedule.of([trip(0, 6, 7), trip(0, 2, 1), trip(1, 6, 4)]),
    Schedule.of([trip(0, 2, 1), trip(1, 1, 2), trip(1, 5, 4)]),
    Schedule.of([trip(0, 2, 4), trip(0, 5, 6), trip(1, 2, 1)]),
  ]
  :stop_tie   => [
    Schedule.of([trip(0, 3, 4), trip(0, 5, 6), trip(0, 2, 1)]),
    Schedule.of([trip(0, 6, 7), trip(0, 3, 1), trip(0, 5, 4)]),
  ]
  :on_the_way => [
    Schedule.of([trip(0, 2, 4), trip(1, 5, 4), trip(2, 3, 2)]),
    Schedule.of([trip(0, 2, 4), trip(0, 6, 5), trip(2, 3, 4)]),
  ]
  :parking    => [Schedule.of([trip(0, 2, 3), trip(0, 6, 5)])]
}

// The build plays every policy on these, and fails if a kit doesn't settle its question.
const kits: List<Kit> = Question.all.map(
  question => Kit.checked(question, proposed(question)) else panic("a kit isn't enough")
)

pub fn kit_for(question: Question) -> Kit {
  claim result.question == question

  kits[Int(question)]
}

fn Kit.checked(question: Question, schedules: [Schedule]) -> Kit? {
  if schedules.size > 5 or schedules.any(it => not (1 <= it.size() <= 3)) { return none }

  var card_behind = Map<List<Replay>, Card>()
  for policy in all_policies() {
    card = policy.card(question)
    seen = schedules.map(schedule => replay(policy, schedule))
    if card_behind.get_or_insert(seen, card) != card { return none }
  }

  Kit { question, schedules }
}
