// The last screen of a drill, which sets each true bone beside the player's.
import ../art/bones { BoneArt }
import ../motion/silhouette
import ../records
import ../rules/anatomy { Bone, Place, Shape }
import ../rules/animal { Looks }
import ../rules/bone_habit
import ../rules/drill { Drill }
import ../rules/sketch { Sketch }
import ../rules/wording
import ./drilling

pub view Summary(finished: Drill) {
  <div class="summary" tabindex="-1" autofocus>
    <dl class="marks">
      <div>
        <dt>"Your miss"</dt>
        <dd class="mark">{wording.miss(finished)}</dd>
        // Once the sketchbook is erased, there's no last time.
        if records.earlier_drill is some(earlier) and records.book.drills.has(finished) {
          <dd class="progress">{wording.progress(finished, earlier)}</dd>
        }
        <dd>"The mean of your six errors at {finished.look.label}, with size set aside."</dd>
      </div>
      <div>
        <dt>"Character"</dt>
        <dd class="mark">{wording.moves(bone_habit.moves(finished.rounds, finished.place))}</dd>
        <dd>
          "Whether you moved the {finished.place.label.lower_ascii()} away from ordinary, or the other way."
        </dd>
      </div>
    </dl>
    <ol class="pairs">
      for at, round in finished.rounds key at { <Pair round={round} place={finished.place}/> }
    </ol>
    <footer class="row">
      <button class="primary big" on.click={_ = await drilling.switch_to(finished.place)}>
        "Drill again"
      </button>
      <button class="big" on.click={_ = await drilling.switch_to(none)}>
        "Back to ordinary rounds"
      </button>
    </footer>
  </div>
}

view Pair(round: Sketch, place: Place) {
  live beast = animal.invent(round.number)
  live marks = round.marks()
  live slip = @marks.slip(place)

  <li class="paper">
    <h2>{@beast.name}</h2>
    <figure class="truth">
      <Specimen
        label="True"
        bone={Bone { shape: place.shape, step: round.original[Int(place)] }}
        looks={@beast.looks}
      />
    </figure>
    <figure class="memory" class.long={@slip > 0} class.short={@slip < 0}>
      <Specimen
        label="Yours"
        bone={Bone { shape: place.shape, step: round.rebuilt[Int(place)] }}
        looks={@beast.looks}
      />
    </figure>
    <p>
      <strong>{wording.slip(F64(@slip))}</strong>
      // The error then isn't what the two lengths show.
      if @marks.size != 0 { " for your puppet's size" }
    </p>
  </li>
}

view Specimen(label: Str, bone: Bone, looks: Looks) {
  <figcaption><em>"{label} "</em>"{bone.length().to_fixed(0)} mm"</figcaption>
  <svg viewBox={frame(bone.shape)} preserveAspectRatio="xMinYMid" aria-hidden="true">
    <BoneArt shape={bone.shape} length={bone.length()} looks={looks}/>
  </svg>
}

// Every picture has room for the longest bone of its shape, so that they're all at one scale.
fn frame(shape: Shape) -> Text {
  corners = silhouette.corners(shape, Bone { shape, step: 6 }.length())
  (xs, ys) = (corners.map(corner => corner.x), corners.map(corner => corner.y))
  (left, top) = ((xs.min() else 0.0) - 6.0, (ys.min() else 0.0) - 3.0)
  "{left} {top} {(xs.max() else 0.0) + 6.0 - left} {(ys.max() else 0.0) + 3.0 - top}"
}
