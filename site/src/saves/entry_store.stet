// Keeps the entries in the browser, and the same in every tab.
import storage
import ../town { Town }
import ./damage
import ./entries { Entries, TownId, is_readable, key_named, prefix }

// What the browser had when it was last read or written.
var stored = read_all()

// These include any changes that there was no room to save.
pub var current = @stored
pub var has_failed = false

live other_tabs = storage.watch(prefix, on.outside_change: read_again())

fn read_all() -> Entries {
  var found = Entries {}
  for name in Storage.keys(:local) {
    if key_named(name) is some(key) { found.put(key, Storage.get(:local, name)) }
  }

  found
}

fn read_again() {
  found = read_all()
  for (key, text) in @stored.changes_to(found) {
    @current.put(key, text)
    if text is some(written) and not is_readable(key, written) {
      damage.report(key.name(), written)
    }
  }

  @stored = found
}

// Makes the change to the newest entries, and writes just those that it changed.
pub fn change(make_change: fn(edit Entries)) {
  read_again()

  // Working on a copy leaves `make_change` free to ask about the entries as they were.
  var changed = @current
  make_change(edit changed)
  @current = changed
  for (key, text) in @stored.changes_to(@current) {
    if Storage.set(:local, key.name(), text) { @stored.put(key, text) }
  }

  @has_failed = @stored != @current
}

pub fn check() {
  for key, text in @stored.texts {
    if not is_readable(key, text) { damage.report(key.name(), text) }
  }
}

pub fn check_town(id: TownId, town: Town) {
  for key, text in @current.impossible_in(id, town) { damage.report(key.name(), text) }
}
