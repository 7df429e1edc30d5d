// Reads a save's text, whole or in pieces. One stray character would stop a JSON parser for good,
// so each piece of a damaged save is looked for by itself.
import json { Json }
import ../draft { Draft, Spare }
import ../grid { Gutter }
import ../sketch { Sketch, sketch_of }
import ../town { Chimney, Clouds, House }
import ../zoning { Layout }

internal const digits = ascii_set("0123456789")

// Returns none if any piece can't be read. That includes an unknown name, since a damaged one would
// otherwise be skipped without a word, with all that's under it.
pub fn read_whole<T: Json + Owned>(text: Str) -> T? {
  json.decode_saved<T>(text) catch _ { return none }
}

// Reads all of a sound text, and what it can of a damaged one.
pub fn read_or_salvage<T: Json + Owned>(text: Str, salvage: fn(Str) -> T) -> T {
  read_whole<T>(text) else salvage(text)
}

// Both kinds of bracket have to be closed, so that one stray bracket doesn't end a part early.
internal fn until_closed(part: Str) -> Str {
  var lists = 0, objects = 0
  for i, byte in part.bytes {
    match byte {
      '[' => lists += 1
      ']' => lists -= 1
      '{' => objects += 1
      '}' => objects -= 1
      else => continue
    }

    if lists <= 0 and objects <= 0 { return part[..i + 1] }
  }

  part
}

// A number has to be seen to end, or a score of 12 that was cut short would be read as 1.
internal fn number_after<T: Json>(text: Str, name: Str) -> T? {
  rest = try text.cut_text(name).1
  end = rest.bytes.skip(0, digits)
  if rest.bytes.get(end) is not some(',' | '}') { return none }
  json.try_decode<T>(rest[..end])
}

pub fn salvage_gutters(text: Str) -> List<Gutter> { pieces_in<Gutter>(text, depth: 2) }

// Tries each pair of braces as a T, which is only so many braces deep.
fn pieces_in<T: Json + Owned>(text: Str, depth: Size) -> List<T> {
  var pieces = List<T>(), openings = List<Size>()
  for i, byte in text.bytes {
    if byte == '{' { openings.push(i) }

    // Trying deeper ones would read the text over and over.
    if openings.size > depth { _ = openings.remove(0) }
    if byte == '}' and openings.pop() is some(start) {
      pieces.push(json.decode_strict<T>(text[start..i + 1]) catch _ { continue })
    }
  }

  pieces
}

// No piece of a draft can be taken for another kind, or be spelled inside its title, where JSON
// escapes the quotes. A recipe does look like the clouds, so those are found by their name.
pub fn salvage_sketch(damaged: Str) -> Sketch {
  text = damaged.words().list().join("")
  blank = sketch_of(Draft())
  clouds = json.try_decode<Clouds>(until_closed(text.cut_text(`"clouds":`).1 else ""))
  Sketch {
    title: title_in(damaged) else blank.title,
    layout: Layout {
      clouds: clouds else blank.layout.clouds,
      houses: pieces_in<House>(text, depth: 3),
      chimneys: pieces_in<Chimney>(text, depth: 1),
    },
    gutters: salvage_gutters(text),
    spare: number_after<Spare>(text, `"spare":`) else blank.spare,
  }
}

// Like a number, a title has to be seen to end.
fn title_in(text: Str) -> Text? {
  rest = try text.cut_text(`"title":`).1
  var is_escaped = false
  for i, byte in rest.bytes {
    if byte == '"' and not is_escaped and rest.bytes.get(i + 1) == ',' and rest[..i].has('"') {
      return json.try_decode<Text>(rest[..i + 1])
    }

    is_escaped = byte == '\\' and not is_escaped
  }

  none
}
