import ./schedule { trip }

const hotel = cases.numbered(1)

test "there's a theory only while every hidden question has a card" {
  var dossier = Dossier { staged: Schedule() }
  dossier.choose(:parking(:lobby))
  expect dossier.theory(hotel) is none

  dossier.choose(:favorite(:amber))
  dossier.choose(:parking(:ends))
  expect dossier.theory(hotel) == Policy { favorite: :amber, parking: :ends }

  dossier.choose(:parking(:ends))
  expect dossier.theory(hotel) is none
}

test "an experiment is recorded once, and an empty one never" {
  var dossier = Dossier { staged: Schedule() }
  one = Schedule.of([trip(0, 1, 2)])
  for schedule in [one, Schedule(), one] { dossier.record(schedule) }
  expect dossier.experiments == [one]
}

test "each different wrong theory costs a star, down to one" {
  var dossier = Dossier { staged: Schedule() }, stars = List<Int>()
  for parking in [policy.Parking.stays, :stays, :lobby, :ends, :middle] {
    _ = dossier.submit(hotel.real, Policy { ..hotel.real, parking })
    stars.push(dossier.stars())
  }

  expect stars == [2, 2, 1, 1, 1] and dossier.is_solved
}

test "a counterexample goes into the notebook" {
  var dossier = Dossier { staged: Schedule() }
  :rejected(shown) = dossier.submit(hotel.real, Policy {}) else panic("the theory is wrong")
  expect dossier.experiments == [shown.schedule] and not dossier.is_solved
}
