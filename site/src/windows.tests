// What fits on the screen, and what is brought into view, in windows of every size.
import test_tabs { BrowserTab, css, open_tab, wait }
import ./helpers {
  already_rules_out, choose, choose_wrong_favorite, is_on_screen, run_experiment,
  submit_wrong_parking, tick, told,
}
import ./rules/schedule { trip }
import ./views/rejected { submit_theory, wrong_theories }

with test_tabs

test "the page fits windows of every size" {
  tab = open_tab("/")
  tab.resize(each(340, 390, 768, 980, 1280), 800)
  for _ in 0..3 { tab.click("Add a passenger") }
  tab.click("Skip to the end")
  expect not tab.overflows_horizontally(css("html"))
}

// Presses the button, and expects to end with both towers, their captions, the tick and the
// difference in view, and none of them over another.
fn watch_in_window(tab: BrowserTab, width: Int, height: Int) {
  tab.click("Watch it happen")
  wait(5s)
  parts = tab.bounding_boxes(css("#real > *, #theory > *, .commentary, .comparison"))
  expect parts.size == 6 and tab.has_text(css(".comparison"), "but your theory has")
  for i, shown in parts {
    expect is_on_screen(shown, width, height) and not parts[..i].any(it => it.overlaps(shown))
  }

  expect not tab.overflows_horizontally(css("html"))
}

test "watching a rejection brings the towers and the remarks into view, even on a phone" {
  set_time_limit(120s)
  (width, height) = each((340, 560), (390, 700), (390, 760), (1280, 560))
  tab = open_tab("/")
  tab.resize(width, height)
  submit_wrong_parking(tab)
  watch_in_window(tab, width, height)
}

test "long remarks end in view too, even if the towers already were" {
  set_time_limit(120s)
  tab = submit_theory(wrong_theories[each(6, 7)])
  tab.resize(390, 640)
  watch_in_window(tab, 390, 640)
}

// Whether there are this many matches, and all are whole within the open dialog.
fn dialog_shows(tab: BrowserTab, selector: Str, count: Int) -> Bool {
  (frame, parts) = (tab.bounding_box(css("dialog")), tab.bounding_boxes(css(selector)))
  parts.size == count
    and parts.all(part => frame.y <= part.y and part.y + part.height <= frame.y + frame.height)
}

test "held sideways, a phone shows the verdict, and then the towers with all that's said of them" {
  set_time_limit(120s)
  (width, height) = each((844, 390), (667, 375))
  tab = open_tab("/")
  tab.resize(width, height)
  run_experiment(tab, [trip(0, 4, 3)])
  choose_wrong_favorite(tab)
  tab.click("Submit theory")
  wait(1s)
  expect told(tab)[..2] == [already_rules_out(1), "Bea calls at tick 0, from 4 to 3."]
  expect dialog_shows(tab, ".stamp, .source, .witnesses li", 3)

  watch_in_window(tab, width, height)
  expect tick(tab) == "Tick 1"
    and tab.has_text(css(".comparison"), "Amber is shut on 2, but your theory has it shut on 3.")

  for step in ["Jade first", "Submit theory"] { tab.click(step) }
  wait(1s)
  expect dialog_shows(tab, ".stamp, dialog .stars", 2)
  expect tab.attribute(css("dialog .stars"), "aria-label") == "2 of 3 stars"
}

// Phones either way up, tablets, and desktop windows that are short.
const windows: List<(Int, Int)> = [
  (480, 320), (568, 320), (640, 300), (667, 375), (740, 360), (844, 390), (932, 430), (600, 560),
  (800, 600), (950, 640), (980, 470), (980, 515), (1280, 400), (1280, 520), (320, 568), (390, 760),
  (768, 1024),
]

test "in a window of any shape, the wordiest rejections can be watched whole" {
  set_time_limit(120s)
  (width, height) = windows[each(0..windows.size)]
  tab = submit_theory(wrong_theories[each(5, 6)])
  tab.resize(width, height)
  watch_in_window(tab, width, height)
}

test "every dialog opens at its top, however short the window, and scrolls to its end" {
  set_time_limit(120s)
  (width, height) = each((568, 320), (844, 390), (320, 480))
  (waiting, opener) = each(
    ("Stays put", "Submit theory"),
    ("The middle", "Submit theory"),
    ("The middle", "How to play"),
    ("The middle", "Start this case over"),
  )

  tab = open_tab("/")
  tab.resize(width, height)
  tab.click("Jade first")
  choose(tab, "Waiting", waiting)

  // The second time, "Read the policy" may have taken the place of the button that has the focus.
  tab.focus(opener)
  for _ in 0..2 {
    tab.press("enter")
    wait(1s)
    expect is_on_screen(tab.bounding_box(css("dialog")), width, height)
    expect dialog_shows(tab, "dialog h2", 1)
    tab.scroll_by(css("dialog"), 0.0, 5000.0)
    wait(1s)
    expect dialog_shows(tab, "dialog :is(.primary, .danger)", 1)
    tab.press("escape")
  }
}

test "a suggestion brings the towers and Run into view, even on a phone" {
  set_time_limit(120s)
  (width, height) = each((390, 760), (1280, 560))
  tab = open_tab("/?case=8")
  tab.resize(width, height)
  tab.click("Suggest an experiment")
  wait(1s)
  parts = tab.bounding_boxes(css(".tower, .run"))
  expect parts.size == 3
    and tab.is_focused("Suggest an experiment")
    and not tab.overflows_horizontally(css("html"))
  for shown in parts {
    expect shown.y >= 0.0 and shown.y + shown.height <= F64(height)
  }
}
