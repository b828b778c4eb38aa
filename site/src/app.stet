// Put the Bones Back, a game of remembering a skeleton's proportions.
import icons { Icon }
import site
import widgets/dialog
import widgets/toasts
import ./art/theater { Paints }
import ./game
import ./menagerie { Invented, Menagerie }
import ./records
import ./rules/picks { Picks }
import ./rules/practice { Practice }
import ./rules/wording
import ./screens/comparison { Comparison }
import ./screens/drilling { StopButton }
import ./screens/playbill { Playbill }
import ./screens/show { Show }
import ./screens/sketchbook_dialog { SketchbookDialog }
import ./screens/summary { Summary }
import ./screens/workshop { Workshop }
import ./sound

// The page works from any folder of a site.
const config = site.Config { base: "./" }

with Menagerie = Invented {}

// The sketchbook is written only to add a round or a drill, or to erase it once the player has
// confirmed.
claim before records.erase() { dialog.confirm returned true }
claim never uses Storage.set except [records.keep, records.keep_drill, records.erase]

// A correction is never saved.
claim before records.keep(_) { game.is_correcting() returned false }
claim before records.keep_drill(_) { game.is_correcting() returned false }

// Starting or stopping a drill throws no work away unless the player has confirmed.
claim before game.set_drill(_) {
  game.unsaved_work() returned none or dialog.confirm returned true
}

// Which lengths are true is read only to draw a drill's animal, for the two dances, and to score a
// finished puppet. So the restringing screen can't give it away, by any attribute or color.
claim never uses Picks.at except [Practice.draw, Show, Comparison, game.compare]

// Each screen begins with a picture, which the player may have scrolled away from.
task return_to_top {
  restart on game.phase

  await next_draw()
  Window.scroll_to("masthead")
}

view Page() {
  var shows_sketchbook = false

  <div class="house dark">
    <Paints/>
    <header id="masthead">
      <h1>{heading()}</h1>
      <button class="ghost" aria-label="Music" aria-pressed={sound.is_on} on.click={sound.toggle()}>
        <Icon name={if sound.is_on { icons.volume_2 } else { icons.volume_x }}/>
        <span class="wide-only">"Music"</span>
      </button>
      <button class="ghost" disabled={game.is_performing} on.click={@shows_sketchbook = true}>
        <Icon name={icons.notebook_pen}/><span class="label">"Sketchbook"</span>
      </button>
      if game.course is :mid_drill(_) { <StopButton/> }
    </header>
    <main>
      match game.phase {
        :waiting => <Playbill/>
        :watching | :collapsing => <Show/>
        :building(_) => <Workshop/>
        :comparing(rebuilt, first) => <Comparison rebuilt={rebuilt} first={first}/>
        :summing_up(finished) => <Summary finished={finished}/>
      }
    </main>
    if @shows_sketchbook { <SketchbookDialog on.close={@shows_sketchbook = false}/> }
    <dialog.ConfirmDialog/>
    <toasts.ToastList/>
  </div>
}

fn heading() -> Text {
  place = game.course.drilled_place() else return "Put the Bones Back"
  if game.phase is :summing_up(_) { return "{place.label} drill" }
  wording.drill_round(place, game.drill_round)
}
