// Earlier pages saved every building under one key. This wraps the archive, so that the old save
// stands in for each building that has no key of its own yet. No other file reads that key.
import page { Storage }
import storage
import ../rules/dossier { Dossier }
import ./archive { archive, set_aside }

const old_key = "dossiers"

// Whose progress couldn't be read.
pub type Damage = this_building | every_building

pub helper archive_with_old_save(on.outside_change) {
  live old_save = storage.slot(
    old_key,
    Map<Int, Dossier>(),
    shows_notice: false,
    on.outside_change: on.outside_change(),
  )

  live own_keys = archive(on.outside_change: on.outside_change(), on.save: clear_if_damaged())

  pub fn get(number: Int) -> Dossier? {
    if @own_keys.has(number) { @own_keys.get(number) } else { @old_save.value.get(number) }
  }

  pub fn damage(number: Int) -> Damage? {
    if @own_keys.is_damaged(number) { return :this_building }
    if @old_save.is_unreadable { :every_building } else { none }
  }

  pub fn read_again() {
    @old_save.read_again()
    @own_keys.read_again()
  }

  // A building that hasn't changed isn't written, so it gets no key before it needs one.
  pub fn save(number: Int, dossier: Dossier) {
    if get(number) == dossier { @own_keys.save_changes() } else { @own_keys.save(number, dossier) }
  }

  fn clear_if_damaged() {
    if @old_save.is_unreadable and Storage.get(:local, old_key) is some(text) {
      set_aside(old_key, text, none)
    }
  }
}
