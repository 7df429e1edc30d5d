// What the workshop's fields show. That differs from the draft until it's been taken, and what's
// refused stays in its field, to be corrected.
import ./draft { is_name }
import ./editing
import ./game
import ./order_fields { Field, OrderFields, Typing }
import ./town { House }

var typed_name: Text? = none

// Only the houses that have been typed in are here, by their names.
var typed_orders = Map<Text, OrderFields>()

live drafted_name = game.draft?.name
live houses: List<House> = game.draft?.plan.town.houses else []

pub live name: Text = @typed_name else @drafted_name else ""
pub live has_wrong_name = @name != @drafted_name and not is_name(@name)

pub live unset_houses =
  @houses.filter(house => fields_of(house).is_unset()).map(house => house.name)

pub fn fields_of(house: House) -> OrderFields {
  @typed_orders.get(house.name) else OrderFields { order: house.order }
}

// Typing goes when the draft changes under it, as by Undo, or when the maker leaves the workshop.
task follow_name {
  restart on @drafted_name

  @typed_name = none
}

task follow_orders {
  restart on @houses

  drafted = @houses.map(house => (house.name, house.order))
  @typed_orders.retain((house, fields) => drafted.has((house, fields.order)))
}

pub fn type_name(text: Str) { @typed_name = text }

pub fn enter_name() { editing.change_draft(:rename(@name)) }

pub fn type_number(house: House, field: Field, typing: Typing) {
  @typed_orders.get_or_insert(house.name, OrderFields { order: house.order }).typed[field] = typing
}

pub fn set_order(house: House) {
  change = fields_of(house).change_for(house.name) catch objection {
    return editing.refuse(objection)
  }

  if editing.change_draft(change) { _ = @typed_orders.swap_remove(house.name) }
}

pub fn order_what_arrives(house: House) {
  if editing.change_draft(:order_what_arrives(house.name)) {
    _ = @typed_orders.swap_remove(house.name)
  }
}

pub fn start_over() {
  if editing.change_draft(:start_over) { @typed_name = none }
}
