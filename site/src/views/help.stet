import widgets/dialog { Dialog }
import widgets/shortcuts
import ../keys

pub view Help(on.close) {
  <Dialog class="help" aria-label="How to play" on.close={on.close()}>
    <h2 tabindex="-1" autofocus>"How to play"</h2>
    <div class="columns">
      <div class="stack wide">
        <p>
          <strong>"Fit everything in. "</strong>
          "Each thing can be turned and reshaped, but it always covers the same number of cells."
        </p>
        <p>
          <strong>"Weight passes down. "</strong>
          "A thing’s weight and its load are shared evenly among its cells that rest on something. "
          "The blue arrows show where they go."
        </p>
        <p>
          <strong>"Mind the limits. "</strong>
          "A tag that reads 2/3 means a load of 2 on a thing that bears 3. At 3/3 it’s still safe, "
          "and any more crushes it. Figures are rounded up to a tenth."
        </p>
        <p>
          <strong>"Use the hollows. "</strong>
          "The pot, the open boot and the pointed hat can each hold one thing of two cells. "
          "No load reaches it there, but it adds to its holder’s weight."
        </p>
        <p>
          <strong>"It can always be done. "</strong>
          "You win one star for the crown, two for everything, and three if you took no hint."
        </p>
        <p>
          <strong>"If you’re stuck. "</strong>
          "Check says whether your packing can be finished as it lies. Hint packs one more thing, "
          "or takes out what has to go. Each costs the third star, unless Check says that it’s too "
          "early to tell."
        </p>
        <p>
          <strong>"Take it with you. "</strong>
          "Share copies a link to your bag as it lies. If Check or Hint has cost the third star, "
          "it does so wherever the link is opened, until the pack is started over."
        </p>
      </div>
      <div class="stack">
        <p>"Enter picks up a card’s item, and drops it. A right click turns it."</p>
        <shortcuts.Sheet commands={keys.commands}/>
      </div>
    </div>
    <footer><button class="primary" on.click={on.close()}>"Close"</button></footer>
  </Dialog>
}
