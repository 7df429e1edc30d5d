// Puts a damaged save aside, and tells the player once.
import ../notice
import ../wording

// The damaged saves that there was no room to deal with, by their keys.
var unmended = Map<Text, Text>()

// Saves what's left in the damaged text's place.
pub fn mend(key: Str, damaged: Str, kept: Str, is_all_lost: Bool = false) {
  if @unmended.get(key) == damaged { return }

  // A slot wouldn't write a value that it has already.
  if put_aside(key, damaged) and Storage.set(:local, key, kept) {
    _ = @unmended.swap_remove(key)
  } else {
    @unmended[key] = damaged
  }

  tell(is_all_lost)
}

// Leaves the damaged text where it is, since another tab may be saving something newer there.
pub fn report(key: Str, damaged: Str) {
  if @unmended.get(key) == damaged or Storage.get(:local, "{key}.unread") == damaged { return }
  if not put_aside(key, damaged) { @unmended[key] = damaged }
  tell(is_all_lost: false)
}

fn put_aside(key: Str, damaged: Str) -> Bool { Storage.set(:local, "{key}.unread", damaged) }

fn tell(is_all_lost: Bool) {
  notice.show(wording.damage(is_all_lost), kind: :warning, duration: 0s)
}
