// The pack as the player handles it, with a preview of where the piece in the hand would land.
import ../game
import ../keys
import ./backpack { Backpack }
import ./hand_bar { HandBar }

pub view Stage() {
  live misfit = if game.preview is none { game.hand?.snapped(game.bag.room) } else { none }

  <div class="stage">
    <div
      id="pack"
      class.holding={game.hand is not none}
      tabindex="-1"
      role="application"
      aria-label="The pack. The arrow keys move what you hold, and Enter drops it."
      on.keydown.enter.prevent={keys.let_go()}
      on.keydown.space.prevent={keys.let_go()}
    >
      <Backpack bag={game.preview else game.bag} held={game.held} misfit={@misfit}/>
    </div>
    <p class="news" role="status">{game.news}</p>
    <HandBar/>
  </div>
}
