// The last screen of a round, where both puppets do the same dance side by side.
import icons { Icon }
import ../art/bones { Puppet }
import ../art/theater { Marionette, Theater }
import ../game
import ../motion/pose { Lengths }
import ../motion/staging
import ../rules/anatomy { Figure, growth }
import ../rules/score { Score }
import ./encore { Encore }
import ./report { Report }
import ./show { describe }

pub view Comparison(rebuilt: Figure, first: Figure?) {
  live original = game.beast.deal.original()
  live marks = score.compare(@original, rebuilt)

  <div class="comparison" tabindex="-1" autofocus>
    <Duet original={@original} rebuilt={rebuilt} marks={@marks}/>
    <Report original={@original} rebuilt={rebuilt} marks={@marks} first={first}/>
    if game.course is :single_rounds { <Encore/> }
  </div>
}

view Duet(original: Figure, rebuilt: Figure, marks: Score) {
  var matches_size = false
  var shows_tracing = false

  live true_lengths = pose.lengths_of(original)
  live built_lengths = pose.lengths_of(rebuilt)
  live matched_lengths = shrunk(@built_lengths, growth(F64(marks.size) / 2.0))
  live camera =
    staging.camera_for([@true_lengths, @built_lengths, @matched_lengths], game.staged.routine)
  live true_pose = pose.strike(@true_lengths, game.posture)
  live built_pose =
    pose.strike(if @matches_size { @matched_lengths } else { @built_lengths }, game.posture)

  <div class="panels duet">
    <figure id="original">
      <Theater role="img" aria-label="The original: {describe(original)}">
        <Marionette pose={@true_pose} looks={game.beast.looks} camera={@camera}/>
      </Theater>
      <figcaption>"The {game.beast.name}"</figcaption>
    </figure>
    <figure id="yours">
      <Theater role="img" aria-label="Yours: {describe(rebuilt)}">
        if @shows_tracing {
          <g class="tracing" transform={@camera.svg()}>
            <Puppet pose={@true_pose} looks={game.beast.looks}/>
          </g>
        }
        <Marionette
          pose={@built_pose}
          looks={game.beast.looks}
          camera={@camera}
          slips={marks.slips}
        />
      </Theater>
      <figcaption>
        if @matches_size { "Yours, at the true size" } else { "As you remembered it" }
      </figcaption>
    </figure>
  </div>
  <div class="row duet-controls">
    <button class="pause" on.click={game.toggle_pause()}>
      if game.is_paused {
        <Icon name={icons.play}/>"Play"
      } else {
        <Icon name={icons.pause}/>"Pause"
      }
    </button>
    <label>
      <input type="checkbox" role="switch" checked={edit @shows_tracing}/>"Trace the original"
    </label>
    if marks.size != 0 {
      <label>
        <input type="checkbox" role="switch" checked={edit @matches_size}/>"Match the sizes"
      </label>
    }
    <p class="legend"><span class="long">"Too long"</span><span class="short">"Too short"</span></p>
    <div class="onward">
      if rebuilt != original {
        <button class="big" on.click={game.correct()}>"Correct it"</button>
      }
      if game.course is :after_drill(_) {
        <button class="primary big" on.click={game.sum_up()}>"See the summary"</button>
      } else {
        <button class="primary big" on.click={game.next_animal()}>"Next animal"</button>
      }
    </div>
  </div>
}

fn shrunk(take lengths: Lengths, factor: F64) -> Lengths {
  for edit length in lengths { length /= factor }
  lengths
}
