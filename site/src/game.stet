// Where the player is, which is said by two things: the phase of this animal's round, and the
// course that the round is part of.
import router
import ./bench
import ./menagerie
import ./motion/dance
import ./motion/staging
import ./records
import ./rules/anatomy { Figure, Place, place_count }
import ./rules/animal { Number, animal_count }
import ./rules/course { Course }
import ./rules/drill { Drill }
import ./rules/look { Look }
import ./rules/practice { Practice }
import ./rules/sketch { Sketch }

// `first` is the first puppet that was finished of this animal, once the player has gone back to
// correct it.
pub type Phase =
  | waiting
  | watching
  | collapsing
  | building(first: Figure?)
  | comparing(rebuilt: Figure, first: Figure?)
  | summing_up(Drill)

// The curtain takes this long to open, which isn't counted as part of the look.
const curtain_seconds = 1.0
const collapse_seconds = 2.6

pub var phase = Phase.waiting
pub var course = Course.single_rounds
pub var look = Look.look
pub var beast = menagerie.fetch(linked_number() else any_number())

pub live is_at_bench = @phase is :building(_)

pub fn is_correcting() -> Bool { @phase is :building(some(_)) | :comparing(_, some(_)) }

// Which of its drill's animals this is, counting from 1.
pub live drill_round = match @phase {
  :waiting | :watching | :collapsing | :building(none) => @course.puppets_done() + 1
  :building(some(_)) | :comparing(_, _) | :summing_up(_) => @course.puppets_done()
}

// The dance that has to be remembered doesn't wait, so nothing may cover it.
pub live is_performing = @phase is :watching | :collapsing

// How long the current phase has been going.
pub var seconds = 0.0
pub var is_paused = prefers_stillness()

pub live staged = staging.stage(@beast.deal.heap(), @beast.number, drilled: @beast.deal.drilled)
pub live posture = dance.posture_at(@staged.routine, @seconds)
pub live last_posture = dance.posture_at(@staged.routine, curtain_seconds + @look.seconds)
pub live seconds_left = min(@look.seconds, curtain_seconds + @look.seconds - @seconds)

// A link may name an animal, as in ?animal=7.
pub fn linked_number() -> Number? { Number.of(try (try router.query("animal")).to_int()) }

fn any_number() -> Number { 1 + Random.below(animal_count) }

fn enter(next: Phase) {
  // The dance that has to be remembered always plays. The bench and the summary have no dance, and
  // any other screen's starts by itself just if motion is wanted.
  claim match next {
    :watching | :collapsing => not @is_paused
    :building(_) | :summing_up(_) => true
    else => last prefers_stillness() returned is_still and @is_paused == is_still
  }

  // Every animal's dance starts with an empty chart, and with that animal's heap.
  claim if next == :watching {
    bench.strung.bones == @beast.deal.heap()
      and (every place: Place { bench.strung.id_at(place) is none })
  }

  if next == :watching { bench.start(@beast.deal.heap()) }
  @phase = next
  @seconds = 0.0
  @is_paused = next is :waiting | :comparing(_, _) and prefers_stillness()
}

fn prefers_stillness() -> Bool { Window.matches_media("(prefers-reduced-motion: reduce)") }

// A drill has one look for all of its rounds.
pub fn choose_look(chosen: Look) {
  if @course is :single_rounds or @phase == :waiting { @look = chosen }
}

pub fn raise_curtain() {
  if @phase == :waiting { enter(:watching) }
}

// A correction doesn't count, since by then the player has seen the answer.
pub fn compare() {
  // What dances is what hangs on the chart, however many corrections came before it.
  claim if old @phase is :building(first) and (old bench.strung).figure() is some(hung) {
    @phase == :comparing(hung, first)
  }

  claim if old @phase is :building(some(_)) { @course == old @course }

  :building(first) = @phase else return
  rebuilt = bench.strung.figure() else return
  if not is_correcting() { record(rebuilt) }
  enter(:comparing(rebuilt, first))
}

fn record(rebuilt: Figure) {
  sketch = Sketch { number: @beast.number, original: @beast.deal.original(), rebuilt }
  :mid_drill(earlier) = @course else return records.keep(sketch)
  practice = Practice { ..earlier, done: earlier.done + [sketch] }
  if practice.finished(@look) is some(finished) {
    @course = :after_drill(finished)
    records.keep_drill(finished)
  } else {
    @course = :mid_drill(practice)
  }
}

// Returns from the comparison to the chart as it was left.
pub fn correct() {
  claim if old @phase is :comparing(danced, first) { @phase == :building(first else danced) }
  claim identical(bench.strung, old bench.strung) and bench.current == old bench.current

  // The heap and the scale follow from the animal.
  claim identical(@beast, old @beast) and @course == old @course

  :comparing(rebuilt, first) = @phase else return
  bench.forget_news()
  enter(:building(first else rebuilt))
}

pub fn sum_up() {
  if @course is :after_drill(finished) { enter(:summing_up(finished)) }
}

pub fn toggle_pause() { @is_paused = not @is_paused }

pub fn next_animal() {
  // That phase has no first puppet, so the last animal's is forgotten.
  claim @phase == :watching

  bring_animal()
  enter(:watching)
}

// Abandons whatever is unfinished, for a drill of this bone or else for ordinary rounds.
pub fn set_drill(drilled: Place?) {
  claim @phase == :waiting

  @course = if drilled is some(place) { :mid_drill(Practice { place }) } else { :single_rounds }
  bring_animal()
  enter(:waiting)
}

fn bring_animal() {
  // A reload shouldn't bring back an animal from a link once the player has moved on.
  if router.query("animal") is not none { router.replace("?") }
  @beast = if @course is :mid_drill(practice) {
    menagerie.fetch_for(practice, records.book)
  } else {
    menagerie.fetch(any_number())
  }
}

pub type Work = round | correction | drill

// What the player would lose by leaving now. Neither the chart nor an unfinished drill is saved.
pub fn unsaved_work() -> Work? {
  has_hung = @is_at_bench and bench.strung.empty_count() < place_count
  if @course is :mid_drill(practice) {
    return if has_hung or not practice.done.is_empty() { :drill } else { none }
  }

  // A correction comes after its round was saved, or its drill if that was the sixth puppet.
  if not has_hung { return none }
  if is_correcting() { :correction } else { :round }
}

task guard_unsaved_work {
  run while unsaved_work() is not none

  await router.ask_before_leaving("Leave your puppet half strung?")
}

task keep_time {
  run while not @is_at_bench and not @is_paused

  var last_frame = await Window.next_frame()
  loop {
    now = await Window.next_frame()

    // A hidden tab gets no frames. A long gap counts as a short one, so the dance isn't missed.
    @seconds += min(now - last_frame, 250.0) / 1000.0
    last_frame = now
    if @phase == :watching and @seconds_left <= 0.0 { enter(:collapsing) }
    if @phase == :collapsing and @seconds >= collapse_seconds { enter(:building(none)) }
  }
}
