// The sketchbook, which shows what the player's memory does to animals in general.
import icons { Icon }
import widgets/dialog
import ../art/bones { Puppet }
import ../motion/dance { Posture }
import ../motion/pose
import ../motion/staging
import ../records
import ../rules/anatomy { Place, growth }
import ../rules/animal { Looks }
import ../rules/bone_habit
import ../rules/overall_habit { Habits, habits_in }
import ../rules/sketch { Sketch }
import ../rules/sketchbook
import ../rules/wording
import ./drill_shelf { DrillShelf }
import ./drilling
import ./gauges { LeanGauge, SlipBar }

pub view SketchbookDialog(on.close) {
  live damage = damage_notice()
  live is_blank =
    records.book.sketches.is_empty() and records.book.drills.is_empty() and @damage is none

  action begin_drill(place: Place) {
    skip if running

    if await drilling.switch_to(place) { await on.close() }
  }

  <dialog.Dialog class="sketchbook" aria-label="Your sketchbook" on.close={on.close()}>
    <header>
      <h2>"Your sketchbook"</h2>
      <button class="ghost icon" aria-label="Close" on.click={on.close()}>
        <Icon name={icons.x}/>
      </button>
    </header>
    if @damage is some(notice) { <p class="damage" role="status">{notice}</p> }
    if habits_in(records.book.sketches) is some(habits) {
      <HabitsView habits={habits} sketches={records.book.sketches}/>
    } else if @damage is none {
      <p class="empty">
        if @is_blank {
          "It's blank so far. Restring a few animals, and your memory's habits will show here."
        } else {
          "It has no animals yet. Play a few ordinary rounds, and your habits will show here."
        }
      </p>
    }
    <DrillShelf on.choose={begin_drill(value)}/>
    if not records.book.sketches.is_empty() {
      <h3>"Animals"</h3>
      <ul class="sketches" aria-label="Your animals, newest first">
        // A damaged sketchbook may have one animal twice.
        for at, sketch in records.book.sketches key at { <SketchCard sketch={sketch}/> }
      </ul>
    }
    if not @is_blank or records.had_copies {
      <footer>
        <small>
          "Your latest {sketchbook.capacity} first tries are kept, in this browser only."
        </small>
        <button class="ghost" on.click={ask_to_erase()}>"Tear out every page"</button>
      </footer>
    }
  </dialog.Dialog>
}

fn damage_notice() -> Text? {
  if records.is_unreadable { return "Your sketchbook couldn't be read." }
  if records.book.unread_pages == 0 { return none }
  "{records.book.unread_pages.with_noun("page", "pages")} couldn't be read."
}

action ask_to_erase() {
  skip if running

  if await dialog.confirm("Erase your sketchbook?", accept: "Erase it", is_destructive: true) {
    records.erase()
  }
}

view HabitsView(habits: Habits, sketches: List<Sketch>) {
  <dl class="marks">
    <div>
      <dt>"Proportion"</dt>
      <dd class="mark">"{habits.points.to_fixed(0)} "<small>"out of 100"</small></dd>
      <dd>"On average, over {sketches.size.with_noun("animal", "animals")}."</dd>
    </div>
    <div>
      <dt>"Overall size"</dt>
      <dd class="mark">{wording.size(habits.size)}</dd>
      <dd>"On average."</dd>
    </div>
    <div>
      <dt>"Character"</dt>
      <dd class="mark">{wording.habit(habits.habit)}</dd>
      <dd class="counts">{wording.counts(habits.tally)}</dd>
      <dd><LeanGauge percent={habits.leaning.percent}/></dd>
    </div>
  </dl>
  <div class="habits">
    <MindsEye habits={habits}/>
    <dl class="slips">
      for at, place in Place.all key place {
        moves = bone_habit.moves(sketches, place)
        <dt>{place.label}</dt>
        <dd><SlipBar half_steps={habits.slips[at]}/></dd>
        <dd class="moves">
          <span>{wording.moves(moves)}</span>
          if moves.habit() is some(habit) {
            <strong class="habit-{habit.name}">{wording.habit(habit)}</strong>
          }
        </dd>
      }
    </dl>
  </div>
}

const plain_looks = Looks { head: :horned, ridge: :low, tail_tip: :pointed }

// An ordinary animal, bent by the player's average slips.
view MindsEye(habits: Habits) {
  live ordinary = pose.lengths_of([0; 8])

  <figure class="minds-eye paper">
    <Portrait truth={@ordinary} memory={bent(@ordinary, habits)} looks={plain_looks}/>
    <figcaption>"An ordinary animal, in gray, and the shape that you'd give it."</figcaption>
  </figure>
}

fn bent(take lengths: pose.Lengths, habits: Habits) -> pose.Lengths {
  for at, slip in habits.slips { lengths[at] *= growth(slip / 2.0) }
  lengths
}

view SketchCard(sketch: Sketch) {
  live beast = animal.invent(sketch.number)

  <li class="paper">
    <Portrait
      truth={pose.lengths_of(sketch.original)}
      memory={pose.lengths_of(sketch.rebuilt)}
      looks={@beast.looks}
    />
    <strong>{@beast.name}</strong>
    <span>"{sketch.marks().points()} · {wording.verdict(sketch.verdict())}"</span>
  </li>
}

// A remembered puppet, standing in front of the true one's shadow.
view Portrait(truth: pose.Lengths, memory: pose.Lengths, looks: Looks) {
  live poses = [pose.strike(truth, Posture {}), pose.strike(memory, Posture {})]

  <svg class="portrait" viewBox={staging.box_around(@poses)} aria-hidden="true">
    <g class="truth"><Puppet pose={@poses[0]} looks={looks}/></g>
    <g class="memory"><Puppet pose={@poses[1]} looks={looks}/></g>
  </svg>
}
