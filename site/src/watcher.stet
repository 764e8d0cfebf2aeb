// A slot that has failed to save stops hearing other tabs. So each slot that the page saves has a
// watcher with the same key, which can't save, and always shows what's really stored.
import json { Json }
import storage

pub helper watcher<T: Json + Copy + Owned>(key: Str, default: T) {
  live slot = storage.slot(key, default)

  pub live value = @slot.value

  // A tab that was frozen in the background hasn't heard of what the others have saved.
  pub fn read_again() { @slot.read_again() }
}
