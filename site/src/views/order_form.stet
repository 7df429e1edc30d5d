// The fields in which a maker sets a house's order.
import browser
import ../game
import ../mix { Pigment }
import ../town { House }
import ./shapes { PigmentIcon }

// The fields are sent together, since 4 red would be 1 red before its 2 yellow were typed.
pub view OrderForm(house: House) {
  live ordered: List<Text> =
    Pigment.all.map(pigment => "{house.order.recipe.amount(pigment)}") + ["{house.order.minimum}"]
  var typed = @ordered
  var has_typo = [false; 4]
  live numbers = List.filled_by(4, i => if @has_typo[i] { none } else { number_in(@typed[i]) })

  fn show_order() {
    @typed = @ordered
    @has_typo.fill(false)
  }

  task follow_order {
    restart on @ordered

    show_order()
  }

  // This also stops when the form goes, and takes what was typed with it.
  task hold_up_finish {
    run while @numbers != @ordered.map(number_in)

    name = house.name
    game.mark_unset(name)
    on_exit(() => game.unmark_unset(name))
    await sleep(forever)
  }

  fn set_order() {
    [some(red), some(yellow), some(blue), last] = @numbers else return game.refuse(:wrong_parts)
    minimum = last else return game.refuse(:wrong_minimum)
    if game.change_draft(:set_order(house.name, red, yellow, blue, minimum)) { show_order() }
  }

  <form novalidate aria-label="{house.name}'s order" on.submit={set_order()}>
    for i, pigment in Pigment.all key i {
      <label>
        <span><PigmentIcon pigment={pigment}/>{pigment.name}</span>
        <input
          type="number"
          min="0"
          max="8"
          aria-label="Parts of {pigment.name} for {house.name}"
          value={edit @typed[i]}
          on.input={@has_typo[i] = is_unreadable(event.handle)}
        />
      </label>
    }
    <label>
      <span>"at least"</span>
      <input
        type="number"
        min="1"
        max="24"
        aria-label="Buckets at least for {house.name}"
        value={edit @typed[3]}
        on.input={@has_typo[3] = is_unreadable(event.handle)}
      />
    </label>
    <button class="small" class.primary={@typed != @ordered}>"Set order"</button>
    <button
      type="button"
      class="small"
      on.click={if game.change_draft(:order_what_arrives(house.name)) { show_order() }}
    >
      "Order what arrives"
    </button>
  </form>
}

fn number_in(text: Str) -> Int? {
  if text.is_blank() { 0 } else { text.trim().to_int() }
}

// A number field's value is blank whenever the browser can't read it, whatever the field shows.
fn is_unreadable(input: EventHandle) -> Bool {
  field = browser.event_of(input)?.target?.as<HTMLInputElement>() else panic("it's a field's event")
  field.validity.bad_input
}
