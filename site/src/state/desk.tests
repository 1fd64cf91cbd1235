import json
import test_tabs { BrowserTab, css, open_tab, wait }
import ../helpers { staged, suspects }
import ../rules/dossier { Dossier }
import ../rules/policy { Policy, Question }
import ../rules/schedule { Schedule, trip }

with test_tabs

fn all_stored(tab: BrowserTab) -> Map<Text, Text?> {
  Map.of(tab.stored_keys(:local), key => (key, tab.stored(:local, key)))
}

// A browser has no lock on its storage, so tabs that save at the same instant each work from what
// was there before, and the last to write a key wins. Here each tab has a browser to itself, and
// is given all the writes, in order, once the steps are over.
fn at_the_same_instant(tabs: [BrowserTab], steps: fn()) {
  before = all_stored(tabs[0])
  expect tabs.all(tab => all_stored(tab) == before)
  steps()
  var writes = Map<Text, Text?>()
  for tab in tabs {
    for key in before.keys() + tab.stored_keys(:local) {
      text = tab.stored(:local, key)
      if text != (before.get(key) else none) { writes[key] = text }
    }
  }

  for tab in tabs {
    for key, text in writes { tab.store(:local, key, text) }
  }

  wait(1s)
}

test "two replays that end at the same instant are both kept" {
  (hotel, shop) = (open_tab("/", browser: "one"), open_tab("/?case=2", browser: "two"))
  at_the_same_instant([hotel, shop], () => {
    hotel.click("Run")
    wait(4s)
    shop.click("Run")
    wait(5100ms)
  })

  for _ in 0..2 {
    expect hotel.count(css(".yield")) == 1 and shop.count(css(".yield")) == 1
    expect suspects(hotel) == "2 of 8 policies fit what you've seen"
    expect suspects(shop) == "6 of 8 policies fit what you've seen"
    for tab in [hotel, shop] { tab.reload() }
  }
}

// The presses that make each kind of save.
const saving_steps: List<List<Text>> = [
  ["Add a passenger"],
  ["Skip to the end"],
  ["Own turf"],
  ["Submit theory", "Back to my theory"],
  ["Suggest an experiment"],
  ["Cross out cards"],
  ["Start this case over", "Start over"],
]

fn work_shown(tab: BrowserTab) -> List<Text> {
  staged(tab) + tab.texts(css(".yield, .slot b, .crossed b, .price"))
}

test "whatever three tabs save at the same instant, each building keeps its own work" {
  set_time_limit(120s)
  (first_kind, numbers) = (each(0..saving_steps.size), [8, 1234, 2000])
  under_way = Dossier {
    staged: Schedule.of([trip(0, 3, 7)]),
    cards: Question.all.map(question => Policy {}.card(question)),
    experiments: [Schedule.of([trip(0, 2, 1)])],
  }

  tabs = numbers.map(number => {
    tab = open_tab("/?case={number}", browser: "{number}")
    tab.store(:local, "dossiers", json.encode(Map.of(numbers, it => (it, under_way))))
    tab
  })

  var expected = List<List<Text>>()
  at_the_same_instant(tabs, () => {
    for i, tab in tabs {
      before = work_shown(tab)
      for step in saving_steps[(first_kind + i) % saving_steps.size] { tab.click(step) }
      expect work_shown(tab) != before
      expected.push(work_shown(tab))
    }
  })

  expect tabs.map(tab => work_shown(tab)) == expected
  for i, number in numbers {
    tabs[0].visit("/?case={number}")
    expect work_shown(tabs[0]) == expected[i]
  }
}
