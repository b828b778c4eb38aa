// The first screen, which explains the game or a drill while another animal dances.
import router
import ../art/theater { Marionette, Theater }
import ../game
import ../motion/dance { Routine }
import ../motion/pose
import ../motion/staging { Camera }
import ../rules/anatomy { Place }
import ../rules/animal { Looks }
import ../rules/look { Look }

const mascot = pose.lengths_of([2, 4, 0, 0, 1, 1, 0, 0])
const mascot_looks = Looks { head: :horned, ridge: :humped, tail_tip: :spiked }
const mascot_routine: Routine = [:trot, :cancan, :shuffle, :pronk, :buck, :howl]

pub view Playbill() {
  <div class="panels foyer">
    <Theater role="img" aria-label="A long-necked skeleton puppet, dancing in a toy theater">
      <Marionette
        pose={pose.strike(mascot, dance.posture_at(mascot_routine, game.seconds))}
        looks={mascot_looks}
        camera={Camera { zoom: 1.05, shift: -35.0 }}
      />
    </Theater>
    <section class="playbill paper">
      if game.course.drilled_place() is some(place) {
        <Briefing place={place}/>
      } else {
        <Welcome/>
      }
      <LookChooser/>
      <button class="primary big" on.click={game.raise_curtain()}>"Raise the curtain"</button>
      if game.linked_number() is some(number) {
        <p>"Your link has brought you animal no. {number}."</p>
      } else if router.query("animal") is not none {
        <p>"There's no animal with your link's number, so you'll get another."</p>
      }
    </section>
  </div>
}

view Welcome() {
  <h2>"How well do you remember a shape?"</h2>
  <ol>
    <li>
      <strong>"Watch. "</strong>"An animal you've never seen dances, and then falls to pieces."
    </li>
    <li>
      <strong>"Restring. "</strong>"Find its eight lengths in a heap that's full of spares."
    </li>
    <li>
      <strong>"Compare. "</strong>
      "See whether your memory draws caricatures, or makes everything ordinary."
    </li>
  </ol>
}

view Briefing(place: Place) {
  live name = place.label.lower_ascii()

  <h2 tabindex="-1" autofocus>"How well do you remember the {@name}?"</h2>
  <ol>
    <li>
      <strong>"Six animals. "</strong>"In each, the {@name} is unusually long, or unusually short."
    </li>
    <li>
      <strong>"Thirteen lengths. "</strong>"The heap has them all, so it won't remember for you."
    </li>
    <li><strong>"One look. "</strong>"The time that you choose here holds for all six."</li>
  </ol>
}

pub view LookChooser() {
  <div class="segmented" role="group" aria-label="How long the animal dances">
    for look in Look.all {
      <button aria-pressed={look == game.look} on.click={game.choose_look(look)}>
        "{look.label} · {look.seconds.to_fixed(0)} s"
      </button>
    }
  </div>
}
