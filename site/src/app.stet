import icons { Icon }
import ./art/materials { Patterns }
import ./art/scenery { Backdrop }
import ./keys
import ./views/panel { Panel }
import ./views/stage { Stage }

view Page() {
  <div class="page light" on.keydown={keys.press(event)}>
    <Patterns/>
    <Backdrop/>
    <header class="masthead dark">
      <h1><Icon name={icons.crown}/>"Room for the Crown"</h1>
    </header>
    <main class="camp">
      <Panel/>
      <Stage/>
    </main>
  </div>
}
