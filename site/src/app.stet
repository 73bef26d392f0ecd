import site
import widgets/toasts { ToastList }
import widgets/tooltips { Tooltips }
import ./views/masthead { Masthead }
import ./art/materials { Patterns }
import ./art/scenery { Backdrop }
import ./copying { BrowserCopier, Copier }
import ./game
import ./views/homecoming { Homecoming }
import ./keys
import ./pointer
import ./views/panel { Panel }
import ./views/stage { Dragged, Stage }

// The search works on sets of 64 bits, which are slow in JavaScript.
const config = site.Config { wasm: ["site/src/search"] }

with Copier = BrowserCopier {}

view Page() {
  <div
    class="page light"
    on.keydown={keys.press(event)}
    on.pointermove={pointer.move(event)}
    on.pointerup={pointer.release(event)}
    on.pointercancel={pointer.cancel(event)}
    on.contextmenu={pointer.context_menu(event)}
  >
    <Patterns/>
    <Backdrop/>
    <Masthead/>
    <main class="camp">
      <Panel/>
      <Stage/>
    </main>
    <Dragged/>
    if game.has_set_off { <Homecoming/> }
    <ToastList/>
    <Tooltips/>
  </div>
}
