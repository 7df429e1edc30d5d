// The banner that appears when every house is satisfied.
import icons { Icon }
import ../game
import ../travel
import ../wording

pub view Victory(par: Size) {
  <div class="victory">
    <div>
      <h3>"The town is in color!"</h3>
      <p>{wording.praise(game.plan.gutters.size, par)}</p>
    </div>
    if game.place is :numbered(number) {
      <button class="primary" on.click={travel.go_to(:numbered(number + 1))}>
        "Next town" <Icon name={icons.arrow_right}/>
      </button>
    }
  </div>
}
