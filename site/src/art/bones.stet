// Draws bones and puppets. Their colors are in art.css, and depend on where they're shown.
import ../motion/dance { Posture }
import ../motion/point { Rod }
import ../motion/pose { Part, Pose, hoof_height }
import ../rules/anatomy { Place, Shape, place_count }
import ../rules/animal { Head, Looks }
import ./outlines
import ./skulls

pub fn placement(rod: Rod) -> Text {
  "translate({rod.start.svg()}) rotate({rod.degrees.to_fixed(1)})"
}

// A bone along the x axis. Nothing but these parameters decides how it looks, so bones of equal
// shape and length can't be told apart.
pub view BoneArt(shape: Shape, length: F64, looks: Looks, jaw: F64 = 0.0, wave: F64 = 0.0) {
  match shape {
    :skull => <SkullArt length={length} head={looks.head} jaw={jaw}/>
    :neck => <path class="bone" d={outlines.neck(length)}/>
    :spine => {
      <path class="rib-edge" d={outlines.ribs(length, 6.0)}/>
      <path class="rib far" d={outlines.ribs(length, 6.0)}/>
      <path class="rib-edge" d={outlines.ribs(length, 0.0)}/>
      <path class="rib" d={outlines.ribs(length, 0.0)}/>
      <path class="bone" d={outlines.spine(length, looks.ridge)}/>
      <path class="bone" d={outlines.girdles(length)}/>
    }
    :tail => {
      <path class="bone" d={outlines.tail(length, wave)}/>
      <path class="bone" d={outlines.tail_tip(length, looks.tail_tip)}/>
    }
    :upper_leg => <path class="bone" d={outlines.upper_leg(length)}/>
    :lower_leg => <path class="bone" d={outlines.lower_leg(length)}/>
  }
}

view SkullArt(length: F64, head: Head, jaw: F64) {
  live skull = skulls.drawing(head)
  live scale = length / skulls.drawn_length

  <g transform="scale({@scale})" stroke-width={1.2 / @scale}>
    <path class="bone" d={@skull.jaw} transform="rotate({jaw.to_fixed(1)} 16 10)"/>
    <path class="bone horn" d={@skull.horns}/>
    <path class="bone" d={@skull.teeth}/>
    <path class="bone" d={@skull.cranium}/>
    <path class="hollow" d={@skull.hollows}/>
  </g>
}

// One of a puppet's bones, in its place.
pub view PartArt(part: Part, posture: Posture, looks: Looks) {
  <g class.far={part.is_far} data-place={part.place.name}>
    if part.place.shape == :lower_leg { <Hoof leg={part.rod}/> }
    <g transform={placement(part.rod)}>
      <BoneArt
        shape={part.place.shape}
        length={part.rod.length}
        looks={looks}
        jaw={posture.jaw}
        wave={posture.tail_wave}
      />
    </g>
  </g>
}

// The hooves are wood, and belong to the rig, like the strings and the pins.
pub view Hoof(leg: Rod) {
  <path
    class="hoof"
    transform="translate({leg.end().svg()}) rotate({((leg.degrees - 90.0) / 2.0).to_fixed(1)})"
    d="M -5 0 h 10 q 7 4 9 {hoof_height} h -21 q -1 -8 2 {-hoof_height} Z"
  />
}

pub view Pins(pose: Pose) {
  for place in Place.all {
    <circle class="pin" r="2.4" cx={pose.rod(place).start.x} cy={pose.rod(place).start.y}/>
  }
}

// A bone that has slipped is tinted, to show whether it's too long or too short.
pub view Puppet(pose: Pose, looks: Looks, slips: [Int; place_count] = [0; place_count]) {
  for at, part in pose.parts key at {
    slip = slips[Int(part.place)]
    <g class.long={slip > 0} class.short={slip < 0}>
      <PartArt part={part} posture={pose.posture} looks={looks}/>
    </g>
  }
  <Pins pose={pose}/>
}
