import test_tabs { css, open_tab, wait }
import ../helpers { choose, do_work, experiment_count, hotel_opening, is_on_screen, solve_hotel, staged, stars, store_dossier, suspects, tick, under_way, work_shown }
import ../rules/cases
import ../rules/dossier { Dossier }
import ../rules/policy { Policy }
import ./wording { asking, face_of }

with test_tabs

test "each building keeps its own work, and starts with the playhead and Undo at rest" {
  tab = open_tab("/")
  tab.click("Remove Dot")
  tab.click("Jade first")
  tab.click("Run")
  wait(2s)
  tab.click("Pell & Daughters")
  wait(2s)
  expect tab.texts(css("h1")) == ["Pell & Daughters"] and tick(tab) == "Tick 0"
  expect staged(tab) == ["Bea 0: 1 to 4", "Cal 1: 7 to 3"] and tab.is_disabled("Undo")
  expect tab.texts(css(".slot b"))[..2] == ["?", "?"]

  tab.back()
  expect staged(tab) == hotel_opening[..2] and tab.texts(css(".slot b"))[1] == "Jade first"
}

test "every story can be solved with the cards on the page, and leads to the next" {
  set_time_limit(120s)
  tab = open_tab("/")
  for story in cases.stories {
    expect tab.texts(css("h1")) == [story.name]
    for question in story.hidden {
      choose(tab, asking(question).label, face_of(story.real.card(question)).title)
    }

    tab.click("Submit theory")
    tab.click(if story.number < 8 { "Next building" } else { "Try a random tower" })
  }

  expect tab.count(css("nav a.solved")) == 8 and tab.count(css("dialog")) == 0
  expect suspects(tab) == "1,536 of 1,536 policies fit what you've seen"
}

test "Next building shows the next building, with the focus on its name" {
  (width, height) = each((390, 760), (1280, 800))
  tab = open_tab("/")
  tab.resize(width, height)
  solve_hotel(tab)
  if width == 390 { tab.click("Next building") } else { tab.press_in("Next building", "enter") }
  wait(1s)

  shown = tab.bounding_boxes(css("h1, hgroup p, .tower"))
  expect shown.size == 4 and shown.all(box => is_on_screen(box, width, height))
  expect tab.is_focused(css("h1", text: "Pell & Daughters"))
  tab.press("r")
  expect tab.is_visible("Pause")
}

// The stories that are solved once the dialog is open, and where it then leads from the first. The
// last is for another tab's having started that one over.
table onward(solved: Str) -> (Str, Str) {
  "1"        => ("Next building", "Pell & Daughters")
  "12345678" => ("Try a random tower", "Tower ")
  else       => ("Next building", "The Marlowe Hotel")
}

test "every way on from Declassified ends at the top of the page, on the building's name" {
  set_time_limit(120s)
  (width, height) = each((390, 760), (844, 390), (1280, 800))
  (solved, by_key) = (each("1", "12345678", "2345678"), each(false, true))
  tab = open_tab("/")
  tab.resize(width, height)
  top = tab.bounding_box(css(".brand")).y
  solve_hotel(tab)
  for story in cases.stories {
    is_solved = solved.contains("{story.number}")
    store_dossier(tab, story.number, Dossier { staged: story.opening, is_solved })
  }

  (control, name) = onward(solved)
  if by_key { tab.press_in(control, "enter") } else { tab.click(control) }
  wait(1s)
  expect tab.count(css("dialog")) == 0 and tab.has_text(css("h1"), name)
  expect tab.bounding_box(css(".brand")).y == top and tab.is_focused(css("h1"))
}

test "a building's button shows the stars that were won there" {
  tab = open_tab("/")
  dossier = Dossier { staged: cases.stories[2].opening, rejected: [Policy {}], is_solved: true }
  store_dossier(tab, 3, dossier)
  tab.reload()
  expect tab.attribute(css("nav a.solved"), "aria-label")
    == "St. Odile's Infirmary, solved with 2 of 3 stars"
  expect tab.count(css("nav .won")) == 2
}

test "a random tower's address opens the same tower for a friend" {
  tab = open_tab("/")
  tab.click("Random tower")
  friend = open_tab(tab.address(), browser: "friend")
  expect friend.texts(css("h1")) == tab.texts(css("h1")) and tab.has_text(css("h1"), "Tower ")
}

test "an address that names no case says so, and opens the first" {
  tab = open_tab(each("/?case=9", "/?case=lift", "/?case=99999999999999999999999"))
  expect tab.count(css(".alert")) == 1 and tab.texts(css("h1")) == ["The Marlowe Hotel"]
  tab.click("Pell & Daughters")
  expect tab.count(css(".alert")) == 0
}

test "starting over asks first" {
  tab = open_tab("/")
  tab.click("Skip to the end")
  solve_hotel(tab)
  tab.click("Stay here")
  tab.click("Start this case over")
  tab.click("Cancel")
  expect tab.count(css("nav a.solved")) == 1

  tab.click("Start this case over")
  tab.click("Start over")
  expect tab.count(css("nav a.solved")) == 0 and experiment_count(tab) == 0
  expect tab.is_disabled("Submit theory") and stars(tab) == "3 of 3 stars"
}

test "starting over erases just what its question names" {
  tab = open_tab("/?case=1234")
  store_dossier(tab, 1234, under_way)
  do_work(tab, :crossings)
  before = work_shown(tab)
  tab.click("Start this case over")
  question = tab.texts(css("dialog")).join("")
  tab.click("Start over")
  for i, (word, left) in work_shown(tab) {
    expect (word, left != before[i].1) == (word, question.contains(word))
  }
}

test "resting on a building's button gives its name" {
  tab = open_tab("/")
  tab.hover("The Grand Meridian")
  wait(1s)
  expect tab.texts(css("[role=tooltip]")) == ["The Grand Meridian"]
}
