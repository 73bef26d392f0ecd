// The forms of whatever is in the hand, and the things that can be done with it.
import icons { Icon }
import ../game
import ../holding
import ../pieces { Piece }
import ./tiles { Portrait }

pub view HandBar() {
  <div class="hand-bar dark" role="group" aria-label="In your hand">
    if holding.hand is some(hand) {
      <Forms piece={hand.piece}/>
      <div class="moves">
        <button on.click={holding.turn()}><Icon name={icons.rotate_cw}/>"Turn"</button>
        <button disabled={holding.preview is none} on.click={holding.let_go()}>"Drop"</button>
        <button disabled={not game.bag.has(hand.piece.item())} on.click={holding.take_out()}>
          "Take out"
        </button>
        <button on.click={holding.put_back()}>"Put back"</button>
      </div>
    } else {
      <p>
        "Drag things in, out and around, or tap one to reshape it."
        <span class="keys">
          "While you hold it, " <kbd>"R"</kbd> " turns it and " <kbd>"F"</kbd> " changes its form."
        </span>
      </p>
    }
  </div>
}

view Forms(piece: Piece) {
  <div class="forms">
    for form in piece.item().forms() {
      <button class="form plain" aria-pressed={form == piece.form} on.click={holding.reshape(form)}>
        <Portrait piece={if form == piece.form { piece } else { Piece { form } }}/>
        {form.label}
      </button>
    }
  </div>
}
