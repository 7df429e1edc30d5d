// Finds a damaged save, puts it aside, and tells the player once.
import json { Json }
import ../notice
import ../wording
import ./salvage { read_whole }

// The damaged saves that there was no room to deal with, by their keys.
var unmended = Map<Text, Text>()

// If the key's text is damaged, returns it with what's left of it. `check` takes out whatever can
// be read but breaks a rule.
pub fn find<T: Json + Copy + Equal + Owned>(
  key: Str,
  salvage: fn(Str) -> T,
  check: fn(edit T),
) -> (Text, T)? {
  text = try Storage.get(:local, key)
  whole = read_whole<T>(text)
  var kept = copy whole else salvage(text)
  check(edit kept)
  if whole == kept { none } else { (text, kept) }
}

// Saves what's left in the damaged text's place.
pub fn mend(key: Str, damaged: Str, kept: Str, is_all_lost: Bool = false) {
  if @unmended.get(key) == damaged { return }

  // A slot wouldn't write a value that it has already.
  if put_aside(key, damaged) and Storage.set(:local, key, kept) {
    _ = @unmended.swap_remove(key)
  } else {
    @unmended[key] = damaged
  }

  tell(is_all_lost)
}

// Leaves the damaged text where it is, since another tab may be saving something newer there.
pub fn report(key: Str, damaged: Str) {
  if @unmended.get(key) == damaged or Storage.get(:local, "{key}.unread") == damaged { return }
  if not put_aside(key, damaged) { @unmended[key] = damaged }
  tell(is_all_lost: false)
}

fn put_aside(key: Str, damaged: Str) -> Bool { Storage.set(:local, "{key}.unread", damaged) }

fn tell(is_all_lost: Bool) {
  notice.show(wording.damage(is_all_lost), kind: :warning, duration: 0s)
}
