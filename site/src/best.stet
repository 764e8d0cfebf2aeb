// The two records. Each is the most that this tab has reached or any tab has stored.
import storage
import ./watcher { watcher }

// The slots are made here, since Stet only keeps track of a saved key that's written in the call.
live first_slot = storage.slot("best", 0)
live second_slot = storage.slot("best_with_retries", 0)
live first = record("best", @first_slot)
live second = record("best_with_retries", @second_slot)

pub live without_retries = @first.most
pub live with_retries = @second.most
pub live is_unsaved = @first.is_unsaved or @second.is_unsaved

pub fn raise_without_retries(alive: Int) { @first.raise(alive) }

pub fn raise_with_retries(alive: Int) { @second.raise(alive) }

pub fn save() {
  @first.save()
  @second.save()
}

helper record(key: Str, slot: storage.slot<Int>) {
  var reached = 0
  live stored = watcher(key, 0)

  pub live most = max(@reached, @stored.value)
  pub live is_unsaved = @reached > @stored.value

  pub fn raise(alive: Int) { @reached = max(@reached, alive) }

  pub fn save() {
    @stored.read_again()

    // Only a save that works takes down the notice of one that failed.
    if @is_unsaved or slot.has_failed { slot.set(@most) }
    @stored.read_again()
  }
}
