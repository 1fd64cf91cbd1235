// Keeps the dossiers in the browser, the same in every tab. A browser has no lock on its storage,
// so each building has a key of its own, which a save in another never writes.
//
// A slot's key is fixed, and `storage.records` can't change the newest save before this tab has
// heard of it, so neither would do.
import json
import page { Storage }
import storage
import widgets/toasts
import ../rules/dossier { Dossier }

const prefix = "dossier/"

// What's under a building's key. There's no dossier if the text is damaged.
data Save { text: Text, dossier: Dossier? }

// `on.save` runs at each try at saving, including the player's "Try again".
pub helper archive(on.outside_change, on.save) {
  var saves = stored_saves(Map(), Map())

  // Changes that the browser hasn't taken yet. Each later save tries them again.
  var unsaved = Map<Int, Dossier>()

  live other_tabs = storage.watch(prefix, on.outside_change: read_again())

  pub fn has(number: Int) -> Bool { @unsaved.has(number) or @saves.has(number) }

  pub fn is_damaged(number: Int) -> Bool {
    @saves.get(number) is some(save) and save.dossier is none
  }

  pub fn get(number: Int) -> Dossier? {
    if @unsaved.get(number) is some(changed) { changed } else { @saves.get(number)?.dossier }
  }

  // Catches up with any save that this tab hasn't heard of yet.
  pub fn read_again() {
    newest = stored_saves(@saves, @unsaved)
    if newest == @saves { return }
    @saves = newest
    on.outside_change()
  }

  pub fn save(number: Int, dossier: Dossier) {
    @unsaved[number] = dossier
    save_changes()
  }

  pub fn save_changes() {
    for number, changed in copy @unsaved {
      if write(number, changed, @saves.get(number)) is some(written) {
        @saves[number] = written
        _ = @unsaved.swap_remove(number)
      }
    }

    on.save()
    if @unsaved.is_empty() { report_failure.stop() } else { report_failure() }
  }

  action report_failure() {
    skip if running

    notice = "Your changes couldn't be saved on this device."
    while not @unsaved.is_empty() {
      wants_retry = await toasts.show_with_button(notice, "Try again", kind: :error, duration: 0s)
      if not wants_retry { return }
      save_changes()
    }
  }
}

// Reads every building's key, and decodes those that aren't `known`. A building that has unsaved
// changes keeps the save that they were made to.
fn stored_saves(known: Map<Int, Save>, unsaved: Map<Int, Dossier>) -> Map<Int, Save> {
  var saves = known.filter((number, _) => unsaved.has(number))
  for key in Storage.keys(:local) {
    number = key.strip_prefix(prefix)?.to_int() else continue
    if unsaved.has(number) { continue }
    text = Storage.get(:local, key) else continue
    saves[number] = if known.get(number) is some(save) and save.text == text {
      save
    } else {
      Save { text, dossier: json.try_decode<Dossier>(text) }
    }
  }

  saves
}

// Gives none if the browser refuses, or if the key no longer holds `replaced`.
fn write(number: Int, dossier: Dossier, replaced: Save?) -> Save? {
  (key, text) = ("{prefix}{number}", json.encode(dossier))
  is_written = if replaced is some(save) and save.dossier is none {
    set_aside(key, save.text, text)
  } else {
    Storage.set_if_unchanged(:local, key, replaced?.text, text)
  }

  if is_written { Save { text, dossier } } else { none }
}

// Keeps a damaged text under another key, and only then gives its own key a new text, or none.
// Returns false if the browser refuses, or if the key no longer holds the damaged one.
pub fn set_aside(key: Str, damaged: Str, replacement: Str?) -> ignorable Bool {
  Storage.set(:local, "{key}.unread", damaged)
    and Storage.get(:local, key) == damaged
    and Storage.set(:local, key, replacement)
}
