// The list of packs, with the stars won on each.
import widgets/dialog { Dialog }
import ../game
import ../quests { Number }
import ../saves
import ./rating { Rating }

const batch_size = 12

pub view Trail(on.close) {
  var shown = game.quest.number.ceil_div(batch_size) * batch_size

  <Dialog class="trail" aria-label="Packs" on.close={on.close()}>
    <h2>"Choose a pack"</h2>
    <p>"Every one can be brought home whole. To share one, send its address."</p>
    <ol>
      for number in 1..=min(@shown, quests.last_number) {
        <li><Stop number={number} on.choose={on.close()}/></li>
      }
    </ol>
    <footer>
      <button disabled={@shown >= quests.last_number} on.click={@shown += batch_size}>
        "Show more"
      </button>
      <button class="primary" on.click={on.close()}>"Close"</button>
    </footer>
  </Dialog>
}

view Stop(number: Number, on.choose) {
  is_current = number == game.quest.number
  room = quests.room(number)

  <a
    href="?pack={number}"
    aria-current={if is_current { "page" }}
    autofocus={is_current}
    on.click={on.choose()}
  >
    <small>"Pack {number} · {room.width} × {room.height}"</small>
    <strong>{quests.title(number)}</strong>
    <Rating stars={saves.best_stars.stars(number)}/>
  </a>
}
