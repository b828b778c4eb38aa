// The stringing chart, which shows the player's puppet at the same scale as the stage. Clicking
// a place on it is a shortcut for the tabs below, which the keyboard uses.
import ../art/bones { Hoof, PartArt, Pins, placement }
import ../art/loose { Grip }
import ../bench
import ../game
import ../gestures
import ../motion/layout { tag_size }
import ../motion/point { Rod }
import ../motion/pose { Part, Pose }
import ../motion/staging { floor, height, width }
import ../rules/anatomy { Place }

pub view ChartPanel() {
  live laid = layout.lay_out(gestures.shown)

  <svg
    id="chart"
    class="chart paper"
    viewBox="0 0 {width} {height}"
    role="img"
    aria-label="The stringing chart, with {bench.strung.empty_count().with_noun("empty place", "empty places")}"
  >
    <rect class="border" x="8" y="8" width={width - 16.0} height={height - 16.0}/>
    <text class="title" x="30" y="46">"The {game.beast.name}"</text>
    // An animal's number is as good as a link to it, which a drill doesn't offer.
    <text class="note" x={width - 30.0} y="44">
      if game.course is :single_rounds {
        "Stringing chart no. {game.beast.number}"
      } else {
        "Stringing chart"
      }
    </text>
    <path class="ground" d="M 30 {floor} H {width - 30.0}"/>
    for place in Place.all { <Tag place={place} rod={@laid.rod(place)}/> }
    <g transform={game.staged.camera.svg()}>
      for at, part in @laid.parts key at { <ChartPart part={part} laid={@laid}/> }
      <Pins pose={@laid}/>
    </g>
  </svg>
}

view ChartPart(part: Part, laid: Pose) {
  live is_hung = gestures.shown.id_at(part.place) is not none
  live is_trial = gestures.trial is some((_, place)) and place == part.place

  <g
    class="slot"
    role="presentation"
    class.current={part.place == bench.current}
    class.trial={@is_trial}
    on.pointerdown={
      if bench.strung.id_at(part.place) is some(id) { gestures.press_hung_bone(id, event) }
    }
    on.click={bench.select(part.place)}
  >
    if @is_hung {
      <PartArt part={part} posture={laid.posture} looks={game.beast.looks}/>
    } else if not part.is_far {
      if part.place.shape == :lower_leg { <Hoof leg={part.rod}/> }
      <g class="gap" transform={placement(part.rod)}>
        <rect x="5" y="-9" width={part.rod.length - 10.0} height="18" rx="9"/>
        <path d="M 0 0 H {part.rod.length}"/>
      </g>
    }
    if @is_hung and not part.is_far {
      <g transform={placement(part.rod)}>
        <Grip shape={part.place.shape} length={part.rod.length}/>
      </g>
    }
  </g>
}

// A place's name, and a thread that leads from it to the bone.
view Tag(place: Place, rod: Rod) {
  live position = layout.tag_position(place)

  <g
    class="tag"
    role="presentation"
    class.current={place == bench.current}
    on.click={bench.select(place)}
  >
    <path d="M {@position.svg()} L {game.staged.camera.project(rod.middle()).svg()}"/>
    <g transform="translate({@position.svg()})">
      <rect
        x={-tag_size.x / 2.0}
        y={-tag_size.y / 2.0}
        width={tag_size.x}
        height={tag_size.y}
        rx="13"
      />
      <text>{place.label}</text>
    </g>
  </g>
}
