// The festival's five days, so that the player can plan for each one's guest and cart.
import ./art/portrait { Portrait }
import ./played
import ./rules/guests { Guest }
import ./rules/land { Tile }
import ./scroll { Scroll }
import ./shown
import ./words

pub view Calendar() {
  var is_open = false

  <ol class="visits" aria-label="Each day's guest">
    for at, guest in played.game.guests key at {
      <li aria-current={at + 1 == played.game.day()} data-tip={guest.seeks.title}>
        <Portrait piece={:tanuki(guest.seeks.shape())}/>
        <Outcome number={at + 1}/>
      </li>
    }
  </ol>
  <button class="small" on.click={@is_open = true}>"Guests and carts"</button>
  if @is_open and played.game.supply is :carts(carts) {
    <Scroll title="Guests and carts" on.close={@is_open = false}>
      <ol class="calendar">
        for at, guest in played.game.guests key at {
          <Day number={at + 1} guest={guest} cart={carts[at]}/>
        }
      </ol>
    </Scroll>
  }
}

view Day(number: Int, guest: Guest, cart: [Tile]) {
  <li aria-current={number == played.game.day()}>
    <h3>"Day {number} " <Outcome number={number}/></h3>
    <div class="meeting">
      <Portrait piece={:guest(guest)}/>
      <Portrait piece={:tanuki(guest.seeks.shape())}/>
    </div>
    <p>
      "The {guest.traveler.name} seeks the "
      <b>{guest.seeks.title}</b>
      " "
      <small>{words.shape_name(guest.seeks.shape())}</small>
    </p>
    <ul class="pictured" aria-label="Day {number}'s cart">
      for tile in Set.of(cart).keys() key words.tile_name(tile) {
        count = cart.count(other => other == tile)
        <li>
          <Portrait piece={tile.piece()}/>
          {words.tile_name(tile)}
          if count > 1 { " ×{count}" }
        </li>
      }
    </ul>
  </li>
}

view Outcome(number: Int) {
  if shown.visits.get(number - 1) is some(visit) {
    <small class="outcome {visit.name}">{words.visit_name(visit)}</small>
  } else if number == played.game.day() {
    <small class="outcome">"Today"</small>
  }
}
