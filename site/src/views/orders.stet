// What each house has ordered, beside what it's getting.
import ../game
import ../moves
import ../paint { color_of }
import ../runoff
import ../tally { tally_of }
import ../town { House }
import ../weather
import ../wording
import ./order_form { OrderForm }

pub view Orders() {
  <ul aria-label="Orders">
    for house in game.town.houses key house.name { <OrderCard house={house}/> }
  </ul>
  if weather.has_reached_street { <Tally/> }
}

view OrderCard(house: House) {
  live water = runoff.water_at(house.roof)
  live has_arrived = weather.has_reached(house.roof)

  <li class="order {house.order.judge(@water).name}">
    <svg viewBox="0 0 40 40" aria-hidden="true">
      <path class="received" fill="{color_of(@water)}" d="M5 15H35V39H5Z"/>
      <path class="ordered" fill="{color_of(house.order.recipe)}" d="M13 39V27a7 7 0 0 1 14 0V39Z"/>
      <path fill="#575c68" d="M1 16L8 3H32L39 16Z"/>
    </svg>
    <div>
      <p class="title">
        <strong>{house.name}</strong>
        if @has_arrived {
          <span class="verdict">{wording.verdict(house.order, @water)}</span>
        }
      </p>
      <p class="wants">{wording.wants(house.order)}</p>
      if not @water.is_empty() { <p class="gets">{wording.gets(@water)}</p> }
    </div>
    if game.draft is not none { <OrderForm house={house}/> }
  </li>
}

view Tally() {
  live tally = tally_of(moves.shown)

  <p class="tally">
    "Buckets to houses: {wording.buckets(@tally.delivered)}. "
    "Down the drains: {wording.buckets(@tally.drained)}."
  </p>
}
