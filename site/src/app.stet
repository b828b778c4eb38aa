// Put the Bones Back, a game of remembering a skeleton's proportions.
import ./art/theater { Paints }
import ./game
import ./screens/comparison { Comparison }
import ./screens/playbill { Playbill }
import ./screens/show { Show }
import ./screens/workshop { Workshop }

view Page() {
  <div class="house dark">
    <Paints/>
    <header>
      <h1>"Put the Bones Back"</h1>
    </header>
    <main>
      match game.phase {
        :waiting => <Playbill/>
        :watching | :collapsing => <Show/>
        :building => <Workshop/>
        :comparing(rebuilt) => <Comparison rebuilt={rebuilt}/>
      }
    </main>
  </div>
}
