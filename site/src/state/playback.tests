import test_tabs { open_tab, wait }
import ../helpers { store_dossier, stored_dossier }
import ../rules/cases
import ../rules/dossier { Dossier }
import ../rules/schedule { Schedule, trip }

with test_tabs

test "however a replay reaches its end, it's added to whatever another tab has just saved" {
  tab = open_tab("/")
  tab.type("Tick", "17")
  other = Schedule.of([trip(0, 4, 1)])
  theirs = each(
    Dossier { staged: other },
    Dossier { staged: Schedule(), cards: [:parking(:ends)], experiments: [other], is_solved: true },
  )

  store_dossier(tab, 1, theirs, is_heard: false)
  control = each("Run", "Forward one tick", "Skip to the end", "Tick")
  if control == "Tick" { tab.type(control, "18") } else { tab.click(control) }
  wait(1s)

  expect stored_dossier(tab, 1)
    == Dossier { ..theirs, experiments: theirs.experiments + [cases.stories[0].opening] }
}
