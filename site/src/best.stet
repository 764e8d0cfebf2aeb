// The two records. Each is the most that this tab has reached or any tab has stored.
import storage

// A slot that has failed to save stops hearing other tabs, so each record has one that never saves.
live stored_first = storage.slot("best", 0)
live stored_second = storage.slot("best_with_retries", 0)
live first = record("best", @stored_first)
live second = record("best_with_retries", @stored_second)

pub live without_retries = @first.most
pub live with_retries = @second.most
pub live is_unsaved = @first.is_unsaved or @second.is_unsaved

pub fn raise_without_retries(alive: Int) { @first.raise(alive) }

pub fn raise_with_retries(alive: Int) { @second.raise(alive) }

pub fn save() {
  @first.save()
  @second.save()
}

helper record(key: Str, stored: storage.slot<Int>) {
  var reached = 0
  live saver = storage.slot(key, 0)

  pub live most = max(@reached, stored.value)
  pub live is_unsaved = @reached > stored.value

  pub fn raise(alive: Int) { @reached = max(@reached, alive) }

  pub fn save() {
    stored.read_again()

    // Only a save that works takes down the notice of one that failed.
    if @is_unsaved or @saver.has_failed { @saver.set(@most) }
    stored.read_again()
  }
}
