// A link that the browser wouldn't copy, to be copied by hand.
import browser
import widgets/dialog { Dialog }

pub view LinkToCopy(link: Str, on.close) {
  <Dialog class="link-to-copy" aria-label="Copy this link" on.close={on.close()}>
    <h2>"Copy this link"</h2>
    <p>"This browser wouldn’t copy it for you."</p>
    <textarea
      aria-label="Link"
      readonly
      autofocus
      value={link}
      on.mount={element.select()}
    ></textarea>
    <footer><button class="primary" on.click={on.close()}>"Close"</button></footer>
  </Dialog>
}
