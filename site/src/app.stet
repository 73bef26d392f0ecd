import ./art/materials { Patterns }
import ./quests { Quest }
import ./views/backpack { Backpack }

view Page() {
  <main>
    <Patterns/>
    <h1>"Room for the Crown"</h1>
    <Backpack bag={Quest(2).start} role="img" aria-label="The pack"/>
  </main>
}
