// The rules, as a player reads them.
import widgets/shortcuts
import ./art/portrait { Portrait }
import ./keys
import ./rules/forms { Form }
import ./rules/game { applause_per_change }
import ./rules/guests { Guest, gift }
import ./rules/land { Piece }
import ./rules/needs { Service }
import ./scroll { Scroll }
import ./words

pub view Help(on.close) {
  <Scroll title="How to play" on.close={on.close()}>
    <ul class="rules">
      <Rule piece={:building(:house)} title="Everyone wants something.">
        "A bubble shows the first thing that a building lacks. Each need that a neighbor meets brings {Service.well.joy} joy. Ordinary buildings never transform."
      </Rule>
      <Rule piece={:tanuki([:kettle])} title="A tanuki becomes what most neighbors ask for.">
        "Each neighbor asks for the first thing that nobody else gives it. In disguise, a tanuki has wishes too. If nobody asks, it stays as it is."
      </Rule>
      <Rule piece={:tanuki([:kettle, :bridge])} title="An exact tie makes a hybrid.">
        "It does each job badly, for {Service.badly.joy} joy, and is too muddled to wish for anything."
      </Rule>
      <Rule piece={:tanuki([])} title="Changes ripple outward.">
        "After each tile, every tanuki may change once, nearest first. Those equally near go in reading order."
      </Rule>
      <Rule piece={:tanuki([:lantern])} title="Applause is for what your tile did.">
        "At the festival, each of the tile's own changes after the first earns {applause_per_change} applause. If a tanuki would have changed to that same shape with the plot left empty, the change would have happened anyway. It's marked, and earns nothing."
      </Rule>
      <Rule
        piece={:guest(Guest { traveler: :pilgrim, seeks: :house_kettle })}
        title="Each festival day, a guest comes to see a hybrid."
      >
        "Seat it like a tile, on an empty meadow. It wants its hybrid's two forms, in this order: house, kettle, well, footbridge, lantern, shrine. It votes and brings joy as a building does. If it's still waiting when night falls, it passes by at no cost. Open “Guests and carts” to see who's coming."
      </Rule>
      <Rule piece={:tanuki([:house, :kettle])} title="A pleased guest gives a gift.">
        "It's pleased while a neighbor is exactly its hybrid, with no third part. If it's pleased at dusk, after the last ripple, it adds {gift} to your score. At dawn it leaves, and no tanuki changes until your next turn."
      </Rule>
      <Rule piece={:building(:lantern)} title="Keep building after the festival.">
        "Once the fifth night has fallen, “Keep building” carries your village to Free build, in place of any that's there. Every building and tanuki is as it was at dusk. Undo and Start over go back no further than that, and the festival keeps its own village and score."
      </Rule>
    </ul>
    <h3>"Who wants what"</h3>
    <ul class="wants">
      for form in Form.all { <Wants form={form}/> }
    </ul>
    <h3>"Keys"</h3>
    <p>"Tab to the map, move with the arrow keys, and place a tile with Enter."</p>
    <shortcuts.Sheet commands={keys.commands}/>
  </Scroll>
}

view Rule(piece: Piece, title: Str, children: view()) {
  <li>
    <Portrait piece={piece}/>
    <p><b>{title}</b> children()</p>
  </li>
}

view Wants(form: Form) {
  <li>
    <Portrait piece={:building(form)}/>
    <p><b>{words.capitalized(form.noun)}</b> {words.tile_told(:building(form))}</p>
  </li>
}
