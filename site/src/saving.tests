// Saving: by several tabs at once, when the browser refuses, from the old save, and after damage.
import json
import test_tabs { BrowserTab, css, open_tab, wait }
import ./helpers {
  Work, do_work, experiment_count, hotel_opening, staged, stars, store_dossier, stored_dossier,
  suspects, under_way, work_shown,
}
import ./rules/cases
import ./rules/dossier { Dossier }
import ./rules/schedule { Schedule, trip }

with test_tabs

fn all_stored(tab: BrowserTab) -> Map<Text, Text?> {
  Map.of(tab.stored_keys(:local), key => (key, tab.stored(:local, key)))
}

// A browser has no lock on its storage, so tabs that save at the same instant each work from what
// was there before, and the last to write a key wins. Here each tab has a browser to itself, and
// is given all the writes, in order, once the steps are over.
fn at_the_same_instant(tabs: [BrowserTab], steps: fn()) {
  before = all_stored(tabs[0])
  expect tabs.all(tab => all_stored(tab) == before)
  steps()
  var writes = Map<Text, Text?>()
  for tab in tabs {
    for key in before.keys() + tab.stored_keys(:local) {
      text = tab.stored(:local, key)
      if text != (before.get(key) else none) { writes[key] = text }
    }
  }

  for tab in tabs {
    for key, text in writes { tab.store(:local, key, text) }
  }

  wait(1s)
}

test "two replays that end at the same instant are both kept" {
  (hotel, shop) = (open_tab("/", browser: "one"), open_tab("/?case=2", browser: "two"))
  at_the_same_instant([hotel, shop], () => {
    hotel.click("Run")
    wait(4s)
    shop.click("Run")
    wait(5100ms)
  })

  for _ in 0..2 {
    expect experiment_count(hotel) == 1 and experiment_count(shop) == 1
    expect suspects(hotel) == "2 of 8 policies fit what you've seen"
    expect suspects(shop) == "6 of 8 policies fit what you've seen"
    for tab in [hotel, shop] { tab.reload() }
  }
}

test "whatever three tabs save at the same instant, each building keeps its own work" {
  set_time_limit(120s)
  (first_kind, numbers) = (each(0..Work.all.size), [8, 1234, 2000])
  tabs = numbers.map(number => {
    tab = open_tab("/?case={number}", browser: "{number}")
    tab.store(:local, "dossiers", json.encode(Map.of(numbers, it => (it, under_way))))
    tab
  })

  var expected = List<List<(Text, List<Text>)>>()
  at_the_same_instant(tabs, () => {
    for i, tab in tabs {
      before = work_shown(tab)
      do_work(tab, Work.all[(first_kind + i) % Work.all.size])
      expect work_shown(tab) != before
      expected.push(work_shown(tab))
    }
  })

  expect tabs.map(tab => work_shown(tab)) == expected
  for i, number in numbers {
    tabs[0].visit("/?case={number}")
    expect work_shown(tabs[0]) == expected[i]
  }
}

test "however a replay reaches its end, it's added to whatever another tab has just saved" {
  tab = open_tab("/")
  tab.type("Tick", "17")
  other = Schedule.of([trip(0, 4, 1)])
  theirs = each(
    Dossier { staged: other },
    Dossier { staged: Schedule(), cards: [:parking(:ends)], experiments: [other], is_solved: true },
  )

  store_dossier(tab, 1, theirs, is_heard: false)
  control = each("Run", "Forward one tick", "Skip to the end", "Tick")
  if control == "Tick" { tab.type(control, "18") } else { tab.click(control) }
  wait(1s)

  expect stored_dossier(tab, 1)
    == Dossier { ..theirs, experiments: theirs.experiments + [cases.stories[0].opening] }
}

test "the schedule that was watched is kept, even if another tab has just staged a different one" {
  tab = open_tab("/")
  tab.click("Run")
  theirs = Dossier { staged: Schedule.of([trip(0, 4, 1)]) }
  store_dossier(tab, 1, theirs, is_heard: false)
  wait(10s)
  expect staged(tab) == ["Bea 0: 4 to 1"]
    and suspects(tab) == "2 of 8 policies fit what you've seen"
  tab.click(css("b", text: "Experiment 1"))
  expect staged(tab) == hotel_opening
}

const not_saved = "Your changes couldn't be saved on this device."

test "the game can be played when nothing can be saved, and says so" {
  tab = open_tab("/")
  tab.set_storage_full(true)
  tab.click("Remove Bea")
  tab.click("Remove Cal")
  expect staged(tab) == ["Dot 5: 3 to 7"]
  expect tab.has_text(css("body"), not_saved)
}

test "work that couldn't be saved outlasts a move to another building, and is saved later" {
  tab = open_tab("/")
  tab.set_storage_full(true)
  for step in ["Remove Bea", "Pell & Daughters", "The Marlowe Hotel", "Try again"] {
    tab.click(step)
  }

  wait(1m)
  expect staged(tab) == hotel_opening[1..] and tab.is_visible(not_saved)

  tab.click("Pell & Daughters")
  tab.set_storage_full(false)
  tab.click(each("Own turf", "Try again"))
  wait(1s)
  expect not tab.is_visible(not_saved)
  tab.visit("/")
  expect staged(tab) == hotel_opening[1..]
}

test "work that couldn't be saved never replaces what another tab has saved since" {
  tab = open_tab("/")
  tab.set_storage_full(true)
  for step in ["Remove Bea", "Pell & Daughters"] { tab.click(step) }
  tab.set_storage_full(false)
  theirs = Dossier { staged: Schedule(), is_solved: true }
  store_dossier(tab, 1, theirs, is_heard: each(true, false))
  tab.click("Own turf")
  expect stored_dossier(tab, 1) == theirs and tab.is_visible(not_saved)
  expect stored_dossier(tab, 2)?.cards == [:dispatch(:zones)]
}

// The page wrote this when it still saved every building under one key.
const old_stories = `
  [[1,{"staged":{"passengers":[{"guest":"bea","trip":{"tick":0,"from":4,"to":3}}]},
  "cards":[{"parking":"middle"},{"favorite":"jade"}],
  "experiments":[{"passengers":[{"guest":"bea","trip":{"tick":0,"from":4,"to":3}}]}],
  "rejected":[{"dispatch":"closest","favorite":"amber","momentum":"turns","priority":"nearest",
    "stop_tie":"higher","on_the_way":"anyone","parking":"middle"}],
  "is_solved":true,"help_taken":[],"crossed_out":[]}],
  [2,{"staged":{"passengers":[{"guest":"bea","trip":{"tick":0,"from":1,"to":4}},
    {"guest":"cal","trip":{"tick":1,"from":7,"to":3}}]},"cards":[],
  "experiments":[{"passengers":[{"guest":"bea","trip":{"tick":0,"from":1,"to":4}},
    {"guest":"cal","trip":{"tick":1,"from":7,"to":3}}]}],
  "rejected":[],"is_solved":false,"help_taken":[],"crossed_out":[]}]]
  `

test "an earlier page's save is all there, and a building that's started over stays so" {
  (hotel, shop) = (open_tab("/"), open_tab("/?case=2"))
  hotel.store(:local, "dossiers", old_stories)
  for tab in [hotel, shop] { tab.reload() }
  expect experiment_count(shop) == 1 and suspects(shop) == "6 of 8 policies fit what you've seen"
  solved = hotel.screen()

  for step in ["Start this case over", "Start over"] { shop.click(step) }
  for tab in [hotel, shop] { tab.reload() }
  expect experiment_count(shop) == 0 and hotel.screen() == solved
  expect hotel.is_visible("Read the policy") and stars(hotel) == "2 of 3 stars"
  expect experiment_count(hotel) == 1 and staged(hotel) == ["Bea 0: 4 to 3"]
}

test "a change builds on an earlier page's newest save, even if this tab hasn't heard of it" {
  tab = open_tab("/?case=2")
  tab.store(:local, "dossiers", old_stories, is_heard: false)
  tab.click("Own turf")
  tab.reload()
  expect experiment_count(tab) == 1 and tab.texts(css(".slot b"))[0] == "Own turf"
}

// This is written out as the first version saved it, and not made by today's code.
const old_tower = `
  [[1234,{
  "staged":{"passengers":[{"guest":"dot","trip":{"tick":11,"from":5,"to":2}}]},
  "cards":[{"dispatch":"take_turns"},{"favorite":"jade"},{"momentum":"finishes"},
    {"priority":"nearest"},{"stop_tie":"higher"},{"on_the_way":"anyone"},{"parking":"middle"}],
  "experiments":[
    {"passengers":[{"guest":"bea","trip":{"tick":0,"from":4,"to":1}}]},
    {"passengers":[{"guest":"bea","trip":{"tick":0,"from":2,"to":7}},
      {"guest":"cal","trip":{"tick":2,"from":3,"to":1}}]}],
  "rejected":[{"dispatch":"closest","favorite":"amber","momentum":"turns","priority":"nearest",
    "stop_tie":"higher","on_the_way":"anyone","parking":"stays"}],
  "is_solved":false}]]
  `

test "a notebook that was saved earlier still describes its tower, and its theory solves it" {
  tab = open_tab("/?case=1234")
  tab.store(:local, "dossiers", old_tower)
  tab.reload()
  expect tab.texts(css("h1")) == ["Tower 1234"] and staged(tab) == ["Dot 11: 5 to 2"]
  expect suspects(tab) == "96 of 1,536 policies fit what you've seen"
  expect tab.texts(css(".yield")) == ["Ruled out 96", "Ruled out 1,344"]
  expect tab.texts(css(".fit")) == ["Fits your theory", "Fits your theory"]

  tab.click("Submit theory")
  expect tab.texts(css(".tally")) == ["Tower 1234, solved with 1 rejected theory."]
  expect stars(tab) == "2 of 3 stars" and not tab.has_text(css("dialog"), "Help taken")
  expect tab.texts(css(".uncovered dd")) == [
    "Take turns", "Jade first", "Finishes its run", "Nearest stop", "Higher floor",
    "Stops for anyone", "The middle",
  ]
}

test "a damaged building is reported and kept aside, and costs no other its work" {
  text = each("", "null", `{"staged":{"passengers":[{"guest":"bea","trip":{"tick":12}}]}}`)
  tab = open_tab("/?case=2")
  tab.store(:local, "dossiers", old_stories)
  tab.store(:local, "dossier/2", text)
  tab.reload()
  expect tab.has_text(css(".alert"), "so this building starts afresh")
  expect experiment_count(tab) == 0 and tab.count(css("nav a.solved")) == 1

  tab.click("Add a passenger")
  tab.reload()
  expect tab.count(css(".alert")) == 0 and staged(tab).size == 3
  expect tab.stored(:local, "dossier/2.unread") == text
}

test "an old save is either shown, or reported and then kept aside" {
  text = each(
    old_tower,
    old_tower.first_bytes(200),
    old_tower.replace("middle", "roof"),
    old_tower.replace(`"tick":11`, `"tick":12`),
    old_tower.replace(`"to":2`, `"to":5`),
    old_tower.replace("1234", `"a tower"`),
    "null",
  )

  tab = open_tab("/?case=1234")
  expect tab.count(css(".alert")) == 0
  tab.store(:local, "dossiers", text)
  tab.reload()
  is_shown = staged(tab) == ["Dot 11: 5 to 2"]
  expect is_shown == (text == old_tower)
    and tab.count(css(".alert")) == if is_shown { 0 } else { 1 }
  expect tab.has_text(css("body"), "Your saved progress couldn't be read") != is_shown

  tab.click("Add a passenger")
  expect tab.stored(:local, "dossiers.unread") == if is_shown { none } else { some(text) }
  expect tab.count(css(".alert")) == 0
}

test "a damaged old save costs nothing in a building that has its own key" {
  tab = open_tab("/?case=2")
  tab.click("Skip to the end")
  tab.store(:local, "dossiers", "null")
  tab.reload()
  expect tab.texts(css(".alert")) == [
    "Your saved progress couldn't be read, so every building starts afresh. Playing will replace it.",
  ]
  expect experiment_count(tab) == 1 and suspects(tab) == "6 of 8 policies fit what you've seen"

  tab.click("Add a passenger")
  expect tab.count(css(".alert")) == 0 and experiment_count(tab) == 1
  expect tab.stored(:local, "dossiers") is none and tab.stored(:local, "dossiers.unread") == "null"
}

test "a damaged old save is set aside by Try again too, once there's room" {
  tab = open_tab("/")
  tab.store(:local, "dossiers", "null")
  tab.reload()
  tab.set_storage_full(true)
  tab.click("Remove Bea")
  expect tab.count(css(".alert")) == 1 and tab.stored(:local, "dossiers") == "null"
  tab.set_storage_full(false)
  tab.click("Try again")
  expect tab.count(css(".alert")) == 0 and tab.stored(:local, "dossiers.unread") == "null"
}

test "a building stays in the old save until something in it changes" {
  tab = open_tab("/?case=2")
  tab.store(:local, "dossiers", old_stories)
  tab.click(css("b", text: "Experiment 1"))
  expect tab.stored_keys(:local) == ["dossiers"]
  tab.click("Own turf")
  expect tab.stored_keys(:local) == ["dossier/2", "dossiers"]
}
