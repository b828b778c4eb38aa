// The sketchbook's drills, with a card for each bone.
import ../records
import ../rules/anatomy { Place }
import ../rules/wording

// A miss's bar fills its row at this many half steps.
const longest_bar = 6.0

pub view DrillShelf(on.choose: Place) {
  <section class="shelf">
    <h3>"Drills"</h3>
    <p class="muted">
      "Practice one bone on six animals. Each bone's latest five drills are kept, oldest first."
    </p>
    <ul class="drills">
      for place in Place.all { <DrillCard place={place} on.choose={on.choose(place)}/> }
    </ul>
  </section>
}

view DrillCard(place: Place, on.choose) {
  live kept = records.book.drills_of(place)

  <li data-drill={place.name}>
    <h4>{place.label}</h4>
    <button class="small" aria-label="Drill the {place.label.lower_ascii()}" on.click={on.choose()}>
      "Drill"
    </button>
    if @kept.is_empty() {
      <p class="muted">"Not drilled yet"</p>
    } else {
      <ol>
        for at, finished in @kept key at {
          <li>
            <span
              aria-hidden="true"
              style.width="{100.0 * min(finished.miss() / longest_bar, 1.0)}%"
            ></span>
            "{wording.miss(finished)} · {finished.look.label}"
          </li>
        }
      </ol>
    }
  </li>
}
