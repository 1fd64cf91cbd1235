// Keeps the dossiers in the browser, the same in every tab. A browser has no lock on its storage,
// so each building has a key of its own, which a save in another never writes.
//
// A slot's key is fixed, and `storage.records` can't change the newest save before this tab has
// heard of it, so neither would do.
import json
import page { Storage }
import storage
import widgets/toasts
import ../rules/dossier { Dossier }

const prefix = "dossier/"
const shared_key = "dossiers"

// What's under a building's key. There's no dossier if the text can't be read.
data Save { text: Text, dossier: Dossier? }

pub helper archive(on.outside_change) {
  var saves = stored_saves(Map(), Map())

  // Changes that the browser has refused. Each later save tries them again.
  var unsaved = Map<Int, Dossier>()

  // Earlier pages saved every building here. It stands in for those that have no key yet.
  live shared = storage.slot(
    shared_key,
    Map<Int, Dossier>(),
    shows_notice: false,
    on.outside_change: on.outside_change(),
  )

  live other_tabs = storage.watch(prefix, on.outside_change: read_again())

  pub live is_shared_save_unreadable = @shared.is_unreadable

  pub fn is_unreadable(number: Int) -> Bool {
    @saves.get(number) is some(save) and save.dossier is none
  }

  pub fn get(number: Int) -> Dossier? {
    if @unsaved.get(number) is some(changed) { return changed }
    if @saves.get(number) is some(save) { save.dossier } else { @shared.value.get(number) }
  }

  // Changes a building's newest dossier, or `fresh` if it has none, and saves it.
  pub fn change<R: Owned>(
    number: Int,
    fresh: Dossier,
    make_change: pure fn(edit Dossier) -> R,
  ) -> R {
    read_again()
    var changed = get(number) else fresh
    result = make_change(edit changed)
    if get(number) != changed { @unsaved[number] = changed }
    save_changes()
    result
  }

  fn read_again() {
    @shared.read_again()
    newest = stored_saves(@saves, @unsaved)
    if newest == @saves { return }
    @saves = newest
    on.outside_change()
  }

  fn save_changes() {
    for number, changed in copy @unsaved {
      if write(number, changed, @saves.get(number)) is some(save) {
        @saves[number] = save
        _ = @unsaved.swap_remove(number)
      }
    }

    if @shared.is_unreadable and Storage.get(:local, shared_key) is some(text) {
      if copy_aside(shared_key, text) { _ = Storage.set(:local, shared_key, none) }
    }

    if @unsaved.is_empty() { report_failure.stop() } else { report_failure() }
  }

  action report_failure() {
    skip if running

    notice = "Your changes couldn't be saved on this device."
    while not @unsaved.is_empty() {
      wants_retry = await toasts.show_with_button(notice, "Try again", kind: :error, duration: 0s)
      if not wants_retry { return }
      save_changes()
    }
  }
}

// Reads every building's key, and decodes those that aren't `known`. A building that has unsaved
// changes keeps the save that they were made to.
fn stored_saves(known: Map<Int, Save>, unsaved: Map<Int, Dossier>) -> Map<Int, Save> {
  var saves = known.filter((number, _) => unsaved.has(number))
  for key in Storage.keys(:local) {
    number = key.strip_prefix(prefix)?.to_int() else continue
    if unsaved.has(number) { continue }
    text = Storage.get(:local, key) else continue
    saves[number] = if known.get(number) is some(save) and save.text == text {
      save
    } else {
      Save { text, dossier: json.try_decode<Dossier>(text) }
    }
  }

  saves
}

// Gives none if the browser refuses, or if the key no longer holds `replaced`.
fn write(number: Int, dossier: Dossier, replaced: Save?) -> Save? {
  key = "{prefix}{number}"
  if replaced is some(save) and save.dossier is none {
    if not copy_aside(key, save.text) { return none }
  }

  text = json.encode(dossier)
  if not Storage.set_if_unchanged(:local, key, replaced?.text, text) { return none }
  Save { text, dossier }
}

// Keeps a text that can't be read, before its key is used again.
fn copy_aside(key: Str, text: Str) -> Bool { Storage.set(:local, "{key}.unread", text) }
