import test_tabs { css, open_tab }
import ../helpers { open_long_replay, traced_floors }

with test_tabs

test "the cars' lines and stops are drawn as far as the playhead" {
  tab = open_tab("/")
  expect traced_floors(tab, "#timeline .real .car-amber") == [2]
  tab.type("Tick", "8")
  expect traced_floors(tab, "#timeline .real .car-amber") == [2, 1, 1, 2, 3, 4, 5, 5, 4]
  expect traced_floors(tab, "#timeline .real .car-jade") == [6, 6, 6, 7, 7, 6, 5, 4, 3]
  expect tab.count(css("#timeline .real .car-amber .stop")) == 2
  expect tab.attribute(css("#timeline .real .car-jade .stop"), "cx") == "157"
}

test "a passenger's wait runs from their call until they board" {
  tab = open_tab("/")
  tab.type("Tick", "8")
  expect tab.attribute(css(".wait.guest-cal"), "x1") == "97"
  expect tab.attribute(css(".wait.guest-cal"), "x2") == "157"
  expect tab.attribute(css(".wait.guest-dot"), "x2") == "277"
}

test "a passenger stands at their tick and floor, and points to their destination" {
  tab = open_tab("/")
  expect tab.attribute(css(".token.guest-cal"), "transform") == "translate(97 0)"
  expect tab.attribute(css(".token.guest-cal .disc"), "cy") == "64"
  expect tab.attribute(css(".token.guest-cal path"), "d") == "M 0 304 l 5.5 -10 h -11 Z"
}

test "a timeline that's wider than the window scrolls to keep the playhead in view" {
  tab = open_tab("/")
  tab.resize(390, 800)
  tab.click("Skip to the end")
  now = tab.bounding_box(css(".label.now"))
  expect tab.texts(css(".label.now")) == ["18"] and 0.0 < now.x < 380.0
}

test "passengers in one cell are fanned out, so that each can be seen and dragged" {
  tab = open_tab("/")
  tab.type("Cal's tick", "0")
  tab.type("Cal's floor", "1")
  expect tab.attribute(css(".token.guest-bea"), "transform") == "translate(31 0)"
  expect tab.attribute(css(".token.guest-cal"), "transform") == "translate(43 0)"
  expect tab.attribute(css(".token.guest-bea .disc"), "cy") == "344"
  expect tab.attribute(css(".token.guest-cal .disc"), "cy") == "360"
}

test "the floor numbers stay in sight beside their rows, however far the timeline has scrolled" {
  set_time_limit(120s)
  tab = open_long_replay()
  tab.resize(each(390, 1280), 800)
  for step in ["Back one tick", "Replay"] {
    tab.click("Skip to the end")
    tab.click(step)
    (window, chart) = (tab.bounding_box(css("#timeline")), tab.bounding_box(css("#timeline svg")))
    expect (chart.x < window.x) == (step == "Back one tick")
    expect tab.texts(css(".floor-numbers div")).join(" ") == "7 6 5 4 3 2 1"
    for row, number in tab.bounding_boxes(css(".floor-numbers div")) {
      expect window.x <= number.x <= window.x + 2.0 and number.y == chart.y + F64(40 + 48 * row)
    }
  }
}
