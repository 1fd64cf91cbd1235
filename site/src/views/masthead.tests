import test_tabs { css, open_tab, wait }
import ../helpers { store_dossier }
import ../rules/cases
import ../rules/dossier { Dossier }
import ../rules/policy { Policy }

with test_tabs

test "a building's button shows the stars that were won there" {
  tab = open_tab("/")
  dossier = Dossier { staged: cases.stories[2].opening, rejected: [Policy {}], is_solved: true }
  store_dossier(tab, 3, dossier)
  tab.reload()
  expect tab.attribute(css("nav a.solved"), "aria-label")
    == "St. Odile's Infirmary, solved with 2 of 3 stars"
  expect tab.count(css("nav .won")) == 2
}

test "resting on a building's button gives its name" {
  tab = open_tab("/")
  tab.hover("The Grand Meridian")
  wait(1s)
  expect tab.texts(css("[role=tooltip]")) == ["The Grand Meridian"]
}
