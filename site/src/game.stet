// The state of a round, from the first look at an animal to the comparison, and of any drill that
// it's part of.
import router
import ./menagerie
import ./motion/dance
import ./motion/staging
import ./records
import ./rules/anatomy { Figure, Place }
import ./rules/animal { Number, animal_count }
import ./rules/drill { Drill }
import ./rules/look { Look }
import ./rules/practice { Practice }
import ./rules/sketchbook { Sketch }

pub type Phase = waiting | watching | collapsing | building | comparing(Figure) | summing_up(Drill)

// The curtain takes this long to open, which isn't counted as part of the look.
const curtain_seconds = 1.0
const collapse_seconds = 2.6

pub var phase = Phase.waiting
pub var look = Look.look
pub var beast = menagerie.fetch(linked_number() else any_number())

// The first puppet that was finished of this animal, once the player has gone back to correct it.
pub var first_puppet: Figure? = none

pub fn is_correcting() -> Bool { @first_puppet is not none }

// This is none in an ordinary round.
pub var drill: Practice? = none
pub live finished_drill = @drill?.finished(@look)
pub live is_drilling = @drill is not none and @finished_drill is none

// The dance that has to be remembered doesn't wait, so nothing may cover it.
pub live is_performing = @phase is :watching | :collapsing

// How long the current phase has been going.
pub var seconds = 0.0
pub var is_paused = prefers_stillness()

pub live staged = staging.stage(@beast.deal.heap(), @beast.number, drilled: @beast.deal.drilled)
pub live posture = dance.posture_at(@staged.routine, @seconds)
pub live last_posture = dance.posture_at(@staged.routine, curtain_seconds + @look.seconds)
pub live seconds_left = min(@look.seconds, curtain_seconds + @look.seconds - @seconds)

// A link may name an animal, as in ?animal=7.
pub fn linked_number() -> Number? { Number.of(try (try router.query("animal")).to_int()) }

fn any_number() -> Number { 1 + Random.below(animal_count) }

fn enter(next: Phase) {
  // The dance that has to be remembered always plays. The bench and the summary have no dance, and
  // any other screen's starts by itself just if motion is wanted.
  claim match next {
    :watching | :collapsing => not @is_paused
    :building | :summing_up(_) => true
    else => last prefers_stillness() returned is_still and @is_paused == is_still
  }

  @phase = next
  @seconds = 0.0
  @is_paused = next is :waiting | :comparing(_) and prefers_stillness()
}

fn prefers_stillness() -> Bool { Window.matches_media("(prefers-reduced-motion: reduce)") }

// A drill has one look for all of its rounds.
pub fn choose_look(chosen: Look) {
  if @drill is none or @phase == :waiting { @look = chosen }
}

pub fn raise_curtain() {
  if @phase == :waiting { enter(:watching) }
}

// A correction doesn't count, since by then the player has seen the answer.
pub fn compare(rebuilt: Figure) {
  claim if old @phase == :building { @phase == :comparing(rebuilt) }
  claim if old @first_puppet is not none {
    @first_puppet == old @first_puppet and @drill == old @drill
  }

  if @phase != :building { return }
  if not is_correcting() { record(rebuilt) }
  enter(:comparing(rebuilt))
}

fn record(rebuilt: Figure) {
  sketch = Sketch { number: @beast.number, original: @beast.deal.original(), rebuilt }
  if edit @drill is some(drill) { drill.done.push(sketch) } else { records.keep(sketch) }
  if @finished_drill is some(finished) { records.keep_drill(finished) }
}

pub fn correct() {
  claim if old @phase is :comparing(danced) {
    @phase == :building and @first_puppet == ((old @first_puppet) else danced)
  }

  // The heap and the scale follow from the animal.
  claim identical(@beast, old @beast) and @drill == old @drill

  :comparing(rebuilt) = @phase else return
  if not is_correcting() { @first_puppet = rebuilt }
  enter(:building)
}

pub fn sum_up() {
  if @finished_drill is some(finished) { enter(:summing_up(finished)) }
}

pub fn toggle_pause() { @is_paused = not @is_paused }

pub fn next_animal() {
  bring_animal()
  enter(:watching)
}

// Abandons whatever is unfinished, for a drill of this bone or else for ordinary rounds.
pub fn set_drill(drilled: Place?) {
  @drill = drilled.map(place => Practice { place })
  bring_animal()
  enter(:waiting)
}

fn bring_animal() {
  claim @first_puppet is none

  // A reload shouldn't bring back an animal from a link once the player has moved on.
  if router.query("animal") is not none { router.replace("?") }
  @beast = match @drill {
    some(drill) => menagerie.fetch_for(drill, records.book)
    none => menagerie.fetch(any_number())
  }

  @first_puppet = none
}

task keep_time {
  run while @phase != :building and not @is_paused

  var last_frame = await Window.next_frame()
  loop {
    now = await Window.next_frame()

    // A hidden tab gets no frames. A long gap counts as a short one, so the dance isn't missed.
    @seconds += min(now - last_frame, 250.0) / 1000.0
    last_frame = now
    if @phase == :watching and @seconds_left <= 0.0 { enter(:collapsing) }
    if @phase == :collapsing and @seconds >= collapse_seconds { enter(:building) }
  }
}
