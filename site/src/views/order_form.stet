// The fields in which a maker sets a house's order.
import browser
import ../order_fields { Field, Typing }
import ../town { House }
import ../workshop_fields
import ./shapes { PigmentIcon }

pub view OrderForm(house: House) {
  live typed = workshop_fields.fields_of(house)

  <form novalidate aria-label="{house.name}'s order" on.submit={workshop_fields.set_order(house)}>
    for field in Field.all {
      <label>
        <span>
          if field.pigment is some(pigment) {
            <PigmentIcon pigment={pigment}/>{pigment.name}
          } else {
            "at least"
          }
        </span>
        <input
          type="number"
          min={field.least}
          max={field.most}
          aria-label="{field.label} for {house.name}"
          value={@typed.shown(field).text}
          on.input={workshop_fields.type_number(house, field, typing_in(event.handle, value))}
        />
      </label>
    }
    <button class="small" class.primary={@typed.is_retyped()}>"Set order"</button>
    <button type="button" class="small" on.click={workshop_fields.order_what_arrives(house)}>
      "Order what arrives"
    </button>
  </form>
}

fn typing_in(input: EventHandle, text: Str) -> Typing {
  field = browser.event_of(input)?.target?.as<HTMLInputElement>() else panic("it's a field's event")
  Typing { text, has_typo: field.validity.bad_input }
}
