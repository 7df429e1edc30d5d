// The four fields of a house's order, and what a maker has typed in them.
import ./draft { Change, Objection }
import ./mix { Pigment }
import ./order { Order }

pub table Field | label: Str         | pigment: Pigment? | least: Int | most: Int {
  red           | "Parts of red"     | :red              | 0          | 8
  yellow        | "Parts of yellow"  | :yellow           | 0          | 8
  blue          | "Parts of blue"    | :blue             | 0          | 8
  minimum       | "Buckets at least" | none              | 1          | 24
}

fn Field.number_in(self, order: Order) -> Int {
  if @pigment is some(pigment) { order.recipe.amount(pigment) } else { order.minimum }
}

// A number field's text is blank whenever the browser can't read it, so a typo is noted apart.
pub data Typing { text: Text, has_typo: Bool = false }

fn Typing.number(self) -> Int? {
  if @has_typo { return none }
  if @text.is_blank() { 0 } else { @text.trim().to_int() }
}

// A field shows the order's number until something is typed in it.
pub data OrderFields { order: Order, typed: Map<Field, Typing> = Map() }

pub fn OrderFields.shown(self, field: Field) -> Typing {
  @typed.get(field) else Typing { text: "{field.number_in(@order)}" }
}

pub fn OrderFields.is_retyped(self) -> Bool {
  @typed.any((field, typing) => typing.text != "{field.number_in(@order)}")
}

// Unlike `is_retyped`, this takes a blank for 0, and 08 for 8.
pub fn OrderFields.is_unset(self) -> Bool {
  @typed.any((field, typing) => typing.number() != field.number_in(@order))
}

// The fields are sent together, since 4 red would be 1 red before its 2 yellow were typed.
pub fn OrderFields.change_for(self, house: Str) -> Change {
  :set_order(house, @number(:red), @number(:yellow), @number(:blue), @number(:minimum))
}

fn OrderFields.number(self, field: Field) -> Int {
  @shown(field).number()
    else fail if field == :minimum { Objection.wrong_minimum } else { Objection.wrong_parts }
}
