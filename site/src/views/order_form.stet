// The fields in which a maker sets a house's order.
import ../game
import ../mix { Pigment }
import ../town { House }
import ./shapes { PigmentIcon }

// The fields are sent together, since 4 red would be 1 red before its 2 yellow were typed.
pub view OrderForm(house: House) {
  live ordered: List<Text> =
    Pigment.all.map(pigment => "{house.order.recipe.amount(pigment)}") + ["{house.order.minimum}"]
  var typed = @ordered
  live numbers = numbers_in(@typed)

  task follow_order {
    restart on @ordered

    @typed = @ordered
  }

  // This also stops when the form goes, and takes what was typed with it.
  task hold_up_finish {
    run while @numbers != numbers_in(@ordered)

    name = house.name
    game.mark_unset(name)
    on_exit(() => game.unmark_unset(name))
    await sleep(forever)
  }

  fn set_order() {
    [some(red), some(yellow), some(blue), last] = @numbers else return game.refuse(:wrong_parts)
    minimum = last else return game.refuse(:wrong_minimum)
    if game.change_draft(:set_order(house.name, red, yellow, blue, minimum)) { @typed = @ordered }
  }

  <form novalidate aria-label="{house.name}'s order" on.submit={set_order()}>
    for i, pigment in Pigment.all key i {
      <label>
        <span><PigmentIcon pigment={pigment}/>{pigment.name}</span>
        <input
          type="number"
          min="0"
          max="8"
          aria-label="Parts of {pigment.name} for {house.name}"
          value={edit @typed[i]}
        />
      </label>
    }
    <label>
      <span>"at least"</span>
      <input
        type="number"
        min="1"
        max="24"
        aria-label="Buckets at least for {house.name}"
        value={edit @typed[3]}
      />
    </label>
    <button class="small" class.primary={@typed != @ordered}>"Set order"</button>
    <button
      type="button"
      class="small"
      on.click={if game.change_draft(:order_what_arrives(house.name)) { @typed = @ordered }}
    >
      "Order what arrives"
    </button>
  </form>
}

fn numbers_in(fields: [Text]) -> List<Int?> {
  fields.map(text => if text.is_blank() { some(0) } else { text.trim().to_int() })
}
