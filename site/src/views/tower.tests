import test_tabs { BrowserTab, css, open_tab }
import ../helpers { open_long_replay, open_with_theory, tick }
import ../rules/cases
import ../rules/schedule { Guest, trip }

with test_tabs

// The initials that are wholly in a floor's exit, between Jade's shaft and the wall, and that no
// part of another passenger covers.
fn legible_at_exit(tab: BrowserTab, tower: Str, floor: Int) -> Text {
  slabs = tab.bounding_boxes(css("{tower} .slab"))
  (ground, shaft) = (slabs[floor - 1], tab.bounding_box(css("{tower} .car-jade .shaft")))
  ceiling = ground.y - (slabs[0].y - slabs[1].y)
  var initials = ""
  for guest in Guest.all {
    label = css("{tower} .guest-{guest.name} .initial")
    if tab.count(label) == 0 { continue }
    letter = tab.bounding_box(label)
    others = css("{tower} .figure:not(.guest-{guest.name}) :is(path, circle)")
    is_covered =
      tab.count(others) > 0 and tab.bounding_boxes(others).any(shape => shape.overlaps(letter))
    is_in_exit = shaft.x + shaft.width < letter.x
      and letter.x + letter.width < ground.x + ground.width
      and ceiling < letter.y
      and letter.y + letter.height <= ground.y + ground.height
    if is_in_exit and not is_covered { initials.add(tab.texts(label)[0]) }
  }

  initials
}

test "any number of passengers who are out on one floor can be told by their initials" {
  set_time_limit(120s)
  crowd = each(1..=6)
  tab = open_with_theory(1, cases.numbered(1).real, trips: List.filled(crowd, trip(0, 1, 5)))
  tab.click("Skip to the end")
  expect tick(tab) == "Tick 8"
  for window in [1280, 390] {
    tab.resize(window, 760)
    expect legible_at_exit(tab, "#real", 5) == "BCDEFG".first_bytes(crowd)
  }
}

test "a crowd is made of just those who are out on the same floor, in either tower" {
  set_time_limit(120s)
  tab = open_long_replay()
  for tower in ["#real", "#theory"] {
    expect [1, 2, 3].map(floor => legible_at_exit(tab, tower, floor)) == ["BCFG", "E", "D"]
  }
}

test "the tower draws each car and passenger on the right floor" {
  tab = open_tab("/")
  tab.type("Tick", "4")

  // Floor 1's slab is at 376, and each floor is 48 higher. Amber is on 3, and Jade is open on 7.
  expect tab.texts(css("#real .dial-number")) == ["3", "7"]
  expect tab.attribute(css("#real .car-amber .cab"), "style") == "transform: translateY(280px);"
  expect tab.attribute(css("#real .car-jade .cab.open"), "style") == "transform: translateY(88px);"
  expect tab.attribute(css("#real .guest-bea"), "style") == "transform: translate(122px, 279px);"
  expect tab.attribute(css("#real .guest-cal"), "style") == "transform: translate(174px, 87px);"
  expect tab.count(css("#real .doors.open")) == 1 and tab.count(css("#real .guest-dot.absent")) == 1
}

test "passengers show where they're going, queue apart, and end up there" {
  tab = open_tab("/")
  tab.type("Cal's tick", "0")
  tab.type("Cal's floor", "1")
  expect tab.texts(css("#real .destination")) == ["5", "2", "7"]
  expect tab.attribute(css("#real .guest-bea"), "style") == "transform: translate(86px, 376px);"
  expect tab.attribute(css("#real .guest-cal"), "style") == "transform: translate(73px, 376px);"
  tab.click("Skip to the end")
  expect tab.attribute(css("#real .guest-bea"), "style") == "transform: translate(210px, 184px);"
}
