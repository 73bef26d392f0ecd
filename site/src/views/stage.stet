// The pack as the player handles it, with a preview of where the piece in the hand would land.
import ../game
import ../holding
import ../keys
import ../marks
import ../pointer
import ./backpack { Backpack }
import ./hand_bar { HandBar }
import ./outlines { unit }
import ./tiles { Tile }

// The empty handler makes the pack follow a drag, even out of the window, so that letting go there
// is heard. The moves themselves bubble up to the page.
pub view Stage() {
  live misfit = if holding.preview is none { holding.hand?.snapped(game.bag.room) } else { none }

  <div class="stage">
    <div
      id="pack"
      class.holding={holding.hand is not none}
      tabindex="-1"
      role="application"
      aria-label="The pack. The arrow keys move what you hold, and Enter drops it."
      on.pointerdown={pointer.press_pack(event)}
      on.pointermove={}
      on.keydown.enter.prevent={keys.let_go()}
      on.keydown.space.prevent={keys.let_go()}
    >
      <Backpack
        bag={holding.preview else game.bag}
        held={holding.held}
        misfit={@misfit}
        marked={marks.marked}
      />
    </div>
    <div class="foot">
      <p class="news" role="status"><span>{game.news}</span></p>
      <HandBar/>
    </div>
  </div>
}

// The piece under the pointer. It fades over the pack, so that the preview shows through.
pub view Dragged() {
  drag = pointer.drag else return
  hand = holding.hand else return
  shape = hand.piece.shape()

  <svg
    class="dragged"
    class.faded={hand.aim is not none}
    viewBox="0 0 {shape.width * unit} {shape.height * unit}"
    aria-hidden="true"
    style.left="{drag.x}px"
    style.top="{drag.y}px"
    style.width="{F64(shape.width) * drag.cell_size}px"
  >
    <Tile piece={hand.piece}/>
  </svg>
}
