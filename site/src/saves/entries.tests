import ../drafting { finished, largest_draft }
import ../town_code { code_of }

test "every key is read back from its name, and a copy that's put aside isn't one" (
  number: TownNumber,
  lengths: Size,
) {
  code = code_of(finished(largest_draft()))
  var keys: List<Key> = [:last_choice, :listing(code)]
  for id in [TownId.numbered(number), TownId.made(code)] {
    keys += [:gutters(id), :win(id, lengths)]
  }

  for key in keys {
    expect key_named(key.name()) == key and key_named("{key.name()}.unread") is none
  }
}
