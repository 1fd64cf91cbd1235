import json
import test_tabs { BrowserTab, css, open_tab, wait }
import ../helpers {
  experiment_count, hotel_opening, open_question, staged, stars, store_dossier, stored_dossier,
  suspects,
}
import ../rules/dossier { Dossier }
import ../rules/policy { Policy, Question }
import ../rules/schedule { Schedule, trip }

with test_tabs

fn all_stored(tab: BrowserTab) -> Map<Text, Text?> {
  Map.of(tab.stored_keys(:local), key => (key, tab.stored(:local, key)))
}

// A browser has no lock on its storage, so tabs that save at the same instant each work from what
// was there before, and the last to write a key wins. Here each tab has a browser to itself, and
// is given all the writes, in order, once the steps are over.
fn at_the_same_instant(tabs: [BrowserTab], steps: fn()) {
  before = all_stored(tabs[0])
  expect tabs.all(tab => all_stored(tab) == before)
  steps()
  var writes = Map<Text, Text?>()
  for tab in tabs {
    for key in before.keys() + tab.stored_keys(:local) {
      text = tab.stored(:local, key)
      if text != (before.get(key) else none) { writes[key] = text }
    }
  }

  for tab in tabs {
    for key, text in writes { tab.store(:local, key, text) }
  }

  wait(1s)
}

test "two replays that end at the same instant are both kept" {
  (hotel, shop) = (open_tab("/", browser: "one"), open_tab("/?case=2", browser: "two"))
  at_the_same_instant([hotel, shop], () => {
    hotel.click("Run")
    wait(4s)
    shop.click("Run")
    wait(5100ms)
  })

  for _ in 0..2 {
    expect experiment_count(hotel) == 1 and experiment_count(shop) == 1
    expect suspects(hotel) == "2 of 8 policies fit what you've seen"
    expect suspects(shop) == "6 of 8 policies fit what you've seen"
    for tab in [hotel, shop] { tab.reload() }
  }
}

// The presses that make each kind of save.
const saving_steps: List<List<Text>> = [
  ["Add a passenger"],
  ["Skip to the end"],
  ["The lobby"],
  ["Submit theory", "Back to my theory"],
  [css(".slot small", text: "Direction"), "Suggest an experiment"],
  ["Cross out cards"],
  ["Start this case over", "Start over"],
]

// It leaves "Waiting" open, whose cards the notebook has something to say about.
fn work_shown(tab: BrowserTab) -> List<Text> {
  open_question(tab, "Waiting")
  staged(tab) + tab.texts(css(".yield, .slot b, .crossed b")) + [stars(tab)]
}

test "whatever three tabs save at the same instant, each building keeps its own work" {
  set_time_limit(120s)
  (first_kind, numbers) = (each(0..saving_steps.size), [8, 1234, 2000])
  under_way = Dossier {
    staged: Schedule.of([trip(0, 3, 7)]),
    cards: Question.all.map(question => Policy {}.card(question)),
    experiments: [Schedule.of([trip(0, 2, 1)])],
  }

  tabs = numbers.map(number => {
    tab = open_tab("/?case={number}", browser: "{number}")
    tab.store(:local, "dossiers", json.encode(Map.of(numbers, it => (it, under_way))))
    tab
  })

  var expected = List<List<Text>>()
  at_the_same_instant(tabs, () => {
    for i, tab in tabs {
      before = work_shown(tab)
      for step in saving_steps[(first_kind + i) % saving_steps.size] { tab.click(step) }
      expect work_shown(tab) != before
      expected.push(work_shown(tab))
    }
  })

  expect tabs.map(tab => work_shown(tab)) == expected
  for i, number in numbers {
    tabs[0].visit("/?case={number}")
    expect work_shown(tabs[0]) == expected[i]
  }
}

// The page wrote this when it still saved every building under one key.
const shared_save = `
  [[1,{"staged":{"passengers":[{"guest":"bea","trip":{"tick":0,"from":4,"to":3}}]},
  "cards":[{"parking":"middle"},{"favorite":"jade"}],
  "experiments":[{"passengers":[{"guest":"bea","trip":{"tick":0,"from":4,"to":3}}]}],
  "rejected":[{"dispatch":"closest","favorite":"amber","momentum":"turns","priority":"nearest",
    "stop_tie":"higher","on_the_way":"anyone","parking":"middle"}],
  "is_solved":true,"help_taken":[],"crossed_out":[]}],
  [2,{"staged":{"passengers":[{"guest":"bea","trip":{"tick":0,"from":1,"to":4}},
    {"guest":"cal","trip":{"tick":1,"from":7,"to":3}}]},"cards":[],
  "experiments":[{"passengers":[{"guest":"bea","trip":{"tick":0,"from":1,"to":4}},
    {"guest":"cal","trip":{"tick":1,"from":7,"to":3}}]}],
  "rejected":[],"is_solved":false,"help_taken":[],"crossed_out":[]}]]
  `

test "an earlier page's save is all there, and a building that's started over stays so" {
  (hotel, shop) = (open_tab("/"), open_tab("/?case=2"))
  hotel.store(:local, "dossiers", shared_save)
  for tab in [hotel, shop] { tab.reload() }
  expect experiment_count(shop) == 1 and suspects(shop) == "6 of 8 policies fit what you've seen"
  solved = hotel.screen()

  for step in ["Start this case over", "Start over"] { shop.click(step) }
  for tab in [hotel, shop] { tab.reload() }
  expect experiment_count(shop) == 0 and hotel.screen() == solved
  expect hotel.is_visible("Read the policy") and stars(hotel) == "2 of 3 stars"
  expect experiment_count(hotel) == 1 and staged(hotel) == ["Bea 0: 4 to 3"]
}

test "a change builds on an earlier page's newest save, even if this tab hasn't heard of it" {
  tab = open_tab("/?case=2")
  tab.store(:local, "dossiers", shared_save, is_heard: false)
  tab.click("Own turf")
  tab.reload()
  expect experiment_count(tab) == 1 and tab.texts(css(".slot b"))[0] == "Own turf"
}

test "a damaged building is reported and kept aside, and costs no other its work" {
  text = each("", "null", `{"staged":{"passengers":[{"guest":"bea","trip":{"tick":12}}]}}`)
  tab = open_tab("/?case=2")
  tab.store(:local, "dossiers", shared_save)
  tab.store(:local, "dossier/2", text)
  tab.reload()
  expect tab.has_text(css(".alert"), "so this building starts afresh")
  expect experiment_count(tab) == 0 and tab.count(css("nav a.solved")) == 1

  tab.click("Add a passenger")
  tab.reload()
  expect tab.count(css(".alert")) == 0 and staged(tab).size == 3
  expect tab.stored(:local, "dossier/2.unread") == text
}

const not_saved = "Your changes couldn't be saved on this device."

test "work that couldn't be saved outlasts a move to another building, and is saved later" {
  tab = open_tab("/")
  tab.set_storage_full(true)
  for step in ["Remove Bea", "Pell & Daughters", "The Marlowe Hotel", "Try again"] {
    tab.click(step)
  }

  wait(1m)
  expect staged(tab) == hotel_opening[1..] and tab.is_visible(not_saved)

  tab.click("Pell & Daughters")
  tab.set_storage_full(false)
  tab.click(each("Own turf", "Try again"))
  wait(1s)
  expect not tab.is_visible(not_saved)
  tab.visit("/")
  expect staged(tab) == hotel_opening[1..]
}

test "work that couldn't be saved never replaces what another tab has saved since" {
  tab = open_tab("/")
  tab.set_storage_full(true)
  for step in ["Remove Bea", "Pell & Daughters"] { tab.click(step) }
  tab.set_storage_full(false)
  theirs = Dossier { staged: Schedule(), is_solved: true }
  store_dossier(tab, 1, theirs, is_heard: each(true, false))
  tab.click("Own turf")
  expect stored_dossier(tab, 1) == theirs and tab.is_visible(not_saved)
  expect stored_dossier(tab, 2)?.cards == [:dispatch(:zones)]
}
