import random
import test_tabs { BrowserTab, css, open_tab, wait }
import ../helpers { hotel_opening, staged }

with test_tabs

test "passengers can be added, changed and removed, and are still there after a reload" {
  tab = open_tab("/")
  expect staged(tab) == hotel_opening
  tab.click("Remove Cal")
  tab.type("Dot's tick", "11")
  tab.type("Bea's destination", "6")
  tab.click("Add a passenger")
  tab.type("Cal's floor", "4")
  tab.reload()
  expect staged(tab) == ["Bea 0: 1 to 6", "Cal 1: 4 to 7", "Dot 11: 3 to 7"]
}

test "a trip can't end where it starts, so it turns around" {
  tab = open_tab("/")
  tab.type("Bea's floor", "5")
  tab.type("Cal's destination", "7")
  expect staged(tab)[..2] == ["Bea 0: 5 to 1", "Cal 2: 2 to 7"]
}

test "there's room for six, and nothing to run with none" {
  tab = open_tab("/")
  for _ in 0..3 { tab.click("Add a passenger") }
  expect staged(tab).size == 6 and tab.is_disabled("Add a passenger")
  tab.click("Clear")
  expect staged(tab).is_empty() and tab.is_disabled("Run")
}

test "each ticket tells of the trip so far" {
  tab = open_tab("/")
  expect tab.texts(css("[aria-label=Passengers] small"))
    == ["Just called", "Not here yet", "Not here yet"]
  tab.type("Tick", "8")
  expect tab.texts(css("[aria-label=Passengers] small"))
    == ["Waited 2 ticks for Amber, out at tick 7", "Waited 2 ticks for Jade", "Has waited 3 ticks"]
}

// What a field holds after each of five presses of a key.
fn five_presses(tab: BrowserTab, field: Str, key: Str) -> List<Text> {
  var values = List<Text>()
  for _ in 0..5 {
    tab.press_in(field, key)
    values.push(tab.value(field))
  }

  values
}

test "an arrow key passes over the trip's other end, or stops short of it" {
  tab = open_tab("/")
  expect five_presses(tab, "Bea's floor", "down") == ["2", "3", "4", "6", "7"]
  expect five_presses(tab, "Dot's destination", "up") == ["6", "5", "4", "2", "1"]
  expect five_presses(tab, "Cal's destination", "down") == ["3", "4", "5", "6", "6"]
  expect staged(tab) == ["Bea 0: 7 to 5", "Cal 2: 7 to 6", "Dot 5: 3 to 1"]

  // The last press changed nothing, so it left nothing to undo.
  tab.click("Undo")
  expect staged(tab)[1] == "Cal 2: 7 to 5"
}

test "every arrow key walks its field through the values that are free, and changes no other" {
  set_time_limit(120s)
  (walked, other_end) = (each("tick", "floor", "destination"), each(1..=7))
  free = List.filled_by(7, i => i + 1).filter(floor => floor != other_end)
  values = if walked == "tick" { List.filled_by(12, i => i) } else { free }

  tab = open_tab("/")
  (from, to) = if walked == "destination" { (other_end, free[0]) } else { (free[0], other_end) }
  tab.type("Bea's floor", "{from}")
  tab.type("Bea's destination", "{to}")

  var at = 0
  for (key, step) in [("down", 1), ("left", -1), ("right", 1), ("up", -1)] {
    for _ in values {
      tab.press_in("Bea's {walked}", key)
      at = (at + step).clamp(0, values.size - 1)
      bea = match walked {
        "tick" => "Bea {values[at]}: {from} to {to}"
        "floor" => "Bea 0: {values[at]} to {to}"
        else => "Bea 0: {from} to {values[at]}"
      }

      expect staged(tab) == [bea] + hotel_opening[1..]
    }
  }
}

test "picking the other end's floor by any other keys still turns the trip around" {
  tab = open_tab("/")
  tab.focus("Dot's floor")
  for key in each("7", "end", "alt+down down down down down enter").split(' ') { tab.press(key) }
  expect staged(tab)[2] == "Dot 5: 7 to 3"
}

test "an arrow key that's pressed with another key leaves the trip alone" {
  tab = open_tab("/")
  tab.type("Bea's floor", "4")
  tab.press_in("Bea's floor", each("shift+down", "ctrl+down", "meta+down", "alt+down"))
  expect staged(tab)[0] == "Bea 0: 4 to 5"
}

fn type_digits(tab: BrowserTab, field: Str, digits: Str) {
  for digit in digits.chars { tab.press_in(field, "{digit}") }
}

test "typing a tick or a floor gives that number" {
  tab = open_tab("/")
  type_digits(tab, "Cal's tick", "1")
  type_digits(tab, "Bea's tick", "11")
  expect staged(tab)[..2] == ["Bea 11: 1 to 5", "Cal 1: 7 to 2"]

  for (digits, called) in [("10", 10), ("1", 1), ("1", 1), ("35", 5), ("12", 2)] {
    wait(2s)
    type_digits(tab, "Bea's tick", digits)
    expect staged(tab)[0] == "Bea {called}: 1 to 5"
  }

  for (digits, journey) in [("34", "4 to 5"), ("9", "4 to 5"), ("5", "5 to 4")] {
    type_digits(tab, "Bea's floor", digits)
    expect staged(tab)[0] == "Bea 2: {journey}"
  }

  tab.press("e")
  expect tab.is_visible("Replay")
}

test "a digit sets its field, whatever that held and whatever was typed before" {
  set_time_limit(120s)
  var rng = random.new(each(0..4))
  tab = open_tab("/")
  fields: List<Text> = ["Bea's tick", "Cal's tick", "Bea's floor", "Bea's destination"]
  var expected: List<Int> = [0, 2, 1, 5]
  var field = 0, follows_one = false
  for _ in 0..60 {
    // Most digits go in the same field as the last, and half are the two that can pair up.
    if rng.below(4) == 0 {
      (field, follows_one) = ((field + 1 + rng.below(3)) % 4, false)
    }

    pause = [0ms, 0ms, 900ms, 1100ms][rng.below(4)]
    digit = rng.below(if rng.below(2) == 0 { 2 } else { 10 })
    wait(pause)
    type_digits(tab, fields[field], "{digit}")

    if field < 2 {
      expected[field] = if follows_one and pause < 1s and digit <= 1 { 10 + digit } else { digit }
    } else if 1 <= digit <= 7 {
      if expected[5 - field] == digit { expected.swap(2, 3) } else { expected[field] = digit }
    }

    follows_one = digit == 1
    expect fields.map(name => tab.value(name)) == expected.map(number => "{number}")
  }
}

test "any key but Shift keeps a 1 and a 0 apart, and a browser's shortcut isn't a digit" {
  tab = open_tab("/")
  (between, called) = each(("shift", "10"), ("down", "0"), ("tab shift+tab", "0"), ("alt+1", "0"))
  tab.focus("Cal's tick")
  for key in "1 {between} 0".split(' ') { tab.press(key) }
  expect tab.value("Cal's tick") == called
}
