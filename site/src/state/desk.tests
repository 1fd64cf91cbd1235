import test_tabs { BrowserTab, css, open_tab, wait }
import ../helpers { suspects }

with test_tabs

fn all_stored(tab: BrowserTab) -> Map<Text, Text?> {
  Map.of(tab.stored_keys(:local), key => (key, tab.stored(:local, key)))
}

// A browser has no lock on its storage, so tabs that save at the same instant each work from what
// was there before, and the last to write a key wins. Here each tab has a browser to itself, and
// is given all the writes, in order, once the steps are over.
fn at_the_same_instant(tabs: [BrowserTab], steps: fn()) {
  before = all_stored(tabs[0])
  expect tabs.all(tab => all_stored(tab) == before)
  steps()
  var writes = Map<Text, Text?>()
  for tab in tabs {
    for key in before.keys() + tab.stored_keys(:local) {
      text = tab.stored(:local, key)
      if text != (before.get(key) else none) { writes[key] = text }
    }
  }

  for tab in tabs {
    for key, text in writes { tab.store(:local, key, text) }
  }

  wait(1s)
}

test "two replays that end at the same instant are both kept" {
  (hotel, shop) = (open_tab("/", browser: "one"), open_tab("/?case=2", browser: "two"))
  at_the_same_instant([hotel, shop], () => {
    hotel.click("Run")
    wait(4s)
    shop.click("Run")
    wait(5100ms)
  })

  for _ in 0..2 {
    expect hotel.count(css(".yield")) == 1 and shop.count(css(".yield")) == 1
    expect suspects(hotel) == "2 of 8 policies fit what you've seen"
    expect suspects(shop) == "6 of 8 policies fit what you've seen"
    for tab in [hotel, shop] { tab.reload() }
  }
}
