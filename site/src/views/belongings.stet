// A card for each belonging, with its weight and its limit printed on it.
import icons { Icon }
import ../game
import ../holding
import ../items { Item }
import ../keys
import ../marks
import ../pointer
import ./tiles { Portrait }

pub view Belongings() {
  <ul class="belongings" aria-label="Belongings">
    for item in game.quest.deal.items() { <li><Card item={item}/></li> }
  </ul>
}

// A click with a count of 0 comes from the keyboard. The empty handler makes the card follow a
// drag.
view Card(item: Item) {
  live piece = holding.piece_of(item)
  live is_marked = marks.marked.has(item)

  <button
    id="card-{item.name}"
    class="belonging plain"
    class.packed={game.bag.has(item)}
    class.overloaded={game.overloaded.has(item)}
    class.marked={@is_marked}
    aria-label={item.label}
    aria-describedby="figures-{item.name} place-{item.name} mark-{item.name}"
    aria-pressed={holding.held == item}
    on.click={if event.click_count == 0 { keys.pick_up(item) }}
    on.pointerdown={pointer.press_card(item, event)}
    on.pointermove={}
  >
    <Portrait piece={@piece}/>
    <strong>{item.label}</strong>
    <span id="figures-{item.name}" class="figures">
      "weighs " <b>{@piece.weight()}</b> " · bears " <b>{item.limit}</b>
    </span>
    <span id="place-{item.name}" class="place">{whereabouts(item)}</span>
    if @piece.form.is_hollow() and @piece.inside is none { <span class="hollow">"hollow"</span> }
    if @is_marked {
      <span id="mark-{item.name}" class="take-out"><Icon name={icons.arrow_up}/>"take out"</span>
    }
  </button>
}

fn whereabouts(item: Item) -> Text {
  if game.bag.holder_of(item) is some(holder) { return "in the {holder.item().noun()}" }
  if game.overloaded.has(item) { return "overloaded" }
  if game.bag.has(item) { "packed" } else { "left out" }
}
