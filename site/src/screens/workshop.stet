// The screen where the player restrings the puppet.
import icons { Icon }
import widgets/tabs
import ../art/loose { LooseBone }
import ../bench
import ../game
import ../gestures
import ../motion/staging
import ../rules/anatomy { Bone, Place }
import ./chart_panel { ChartPanel }
import ./heap_panel { HeapPanel }

pub view Workshop() {
  <div
    class="workshop"
    class.arriving={not game.is_correcting()}
    on.touchmove={gestures.move_finger(event)}
  >
    <div class="panels"><HeapPanel/><ChartPanel/></div>
    <div class="bench">
      <tabs.Tabs
        id="places"
        aria-label="Places on the chart"
        items={Place.all}
        selected={bench.current}
        on.select={bench.select(value)}
      >
        view label(place) {
          <span class="knot" class.tied={bench.strung.id_at(place) is not none}></span>
          {place.label}
        }
      </tabs.Tabs>
      <tabs.Panel id="places"><Tools/></tabs.Panel>
    </div>
    if gestures.held is some(id) { <HeldBone bone={bench.strung.bones[id]}/> }
  </div>
}

view HeldBone(bone: Bone) {
  live scale = game.staged.camera.zoom * gestures.picture_pixels / staging.width

  <svg
    class="held"
    aria-hidden="true"
    style.left="{gestures.drag.pointer.x}px"
    style.top="{gestures.drag.pointer.y}px"
  >
    <g transform="scale({@scale}) rotate(-12) translate({-bone.length() / 2.0} 0)">
      <LooseBone bone={bone} looks={game.beast.looks}/>
    </g>
  </svg>
}

view Tools() {
  live missing = bench.strung.empty_count()

  <p class="advice" role="status"><span class="sr-only">"{bench.news} "</span>{advice()}</p>
  <div class="row tools">
    <button
      disabled={bench.strung.next_bone(bench.current, :shorter) is none}
      on.click={gestures.exchange(:shorter)}
    >
      <Icon name={icons.minus}/>"Shorter"
    </button>
    <button
      disabled={bench.strung.next_bone(bench.current, :longer) is none}
      on.click={gestures.exchange(:longer)}
    >
      <Icon name={icons.plus}/>"Longer"
    </button>
    <button
      disabled={bench.strung.id_at(bench.current) is none}
      on.click={bench.take_down(bench.current)}
    >
      "Take down"
    </button>
  </div>
  <button class="primary big" disabled={@missing > 0} on.click={game.compare()}>
    if @missing > 0 { "{@missing.with_noun("bone", "bones")} to go" } else { "Make them dance" }
  </button>
}

fn advice() -> Text {
  name = bench.current.label.lower_ascii()
  if bench.strung.id_at(bench.current) is none {
    "Which {name} was it? Pick a lit bone, or drag one to the chart."
  } else {
    "Does the {name} look right beside the rest?"
  }
}
