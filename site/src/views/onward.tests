import test_tabs { css, open_tab, wait }
import ../helpers { is_on_screen, open_with_theory, solve_hotel, store_dossier }
import ../rules/cases
import ../rules/dossier { Dossier }
import ../rules/schedule { Schedule }

with test_tabs

test "Next building shows the next building, with the focus on its name" {
  (width, height) = each((390, 760), (1280, 800))
  tab = open_tab("/")
  tab.resize(width, height)
  solve_hotel(tab)
  if width == 390 { tab.click("Next building") } else { tab.press_in("Next building", "enter") }
  wait(1s)

  shown = tab.bounding_boxes(css("h1, hgroup p, .tower"))
  expect shown.size == 4 and shown.all(box => is_on_screen(box, width, height))
  expect tab.is_focused(css("h1", text: "Pell & Daughters"))
  tab.press("r")
  expect tab.is_visible("Pause")
}

// The stories that are solved once the dialog is open, and where it then leads from the first. The
// last is for another tab's having started that one over.
table way_on(solved: Str) -> (Str, Str) {
  "1"        => ("Next building", "Pell & Daughters")
  "12345678" => ("Try a random tower", "Tower ")
  else       => ("Next building", "The Marlowe Hotel")
}

test "every way on from Declassified ends at the top of the page, on the building's name" {
  set_time_limit(120s)
  (width, height) = each((390, 760), (844, 390), (1280, 800))
  (solved, by_key) = (each("1", "12345678", "2345678"), each(false, true))
  tab = open_tab("/")
  tab.resize(width, height)
  top = tab.bounding_box(css(".brand")).y
  solve_hotel(tab)
  for story in cases.stories {
    is_solved = solved.contains("{story.number}")
    store_dossier(tab, story.number, Dossier { staged: story.opening, is_solved })
  }

  (control, name) = way_on(solved)
  if by_key { tab.press_in(control, "enter") } else { tab.click(control) }
  wait(1s)
  expect tab.count(css("dialog")) == 0 and tab.has_text(css("h1"), name)
  expect tab.bounding_box(css(".brand")).y == top and tab.is_focused(css("h1"))
}

test "Next building passes over those that are solved, and goes round to the first from a tower" {
  tab = open_tab("/?case=3")
  for number in [3, 4] {
    store_dossier(tab, number, Dossier { staged: Schedule(), is_solved: true })
  }

  for step in ["Read the policy", "Next building"] { tab.click(step) }
  expect tab.texts(css("h1")) == ["The Bijou Picture Palace"] and tab.address() == "/?case=5"
  tab.close()

  other = open_with_theory(1234, cases.numbered(1234).real)
  for step in ["Submit theory", "Next building"] { other.click(step) }
  expect other.texts(css("h1")) == ["The Marlowe Hotel"]
}
