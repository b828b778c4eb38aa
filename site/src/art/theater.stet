// The toy theater, and the strings that a puppet dances on.
import ../motion/point { Point }
import ../motion/pose { Pose }
import ../motion/staging { Camera, floor, height, width }
import ../rules/anatomy { place_count }
import ../rules/animal { Looks }
import ./bones { Puppet }

// Every picture on the page refers to these, so they're drawn once.
pub view Paints() {
  <svg class="paints" aria-hidden="true">
    <defs>
      <radialGradient id="backdrop" cx="0.5" cy="0.66" r="0.72">
        <stop offset="0" stop-color="#2f6068"/>
        <stop offset="0.55" stop-color="#193a46"/>
        <stop offset="1" stop-color="#0c1a26"/>
      </radialGradient>
      <radialGradient id="boards" cx="0.5" cy="0.2" r="0.7">
        <stop offset="0" stop-color="#a06f42"/>
        <stop offset="1" stop-color="#40271a"/>
      </radialGradient>
      <linearGradient
        id="folds"
        x2="34"
        y2="0"
        gradientUnits="userSpaceOnUse"
        spreadMethod="repeat"
      >
        <stop offset="0" stop-color="#5c131b"/>
        <stop offset="0.45" stop-color="#a52a2f"/>
        <stop offset="1" stop-color="#5c131b"/>
      </linearGradient>
      <radialGradient id="dust">
        <stop offset="0.3" stop-color="#d9c49a"/>
        <stop offset="1" stop-color="#d9c49a" stop-opacity="0"/>
      </radialGradient>
      <radialGradient id="sawdust" cy="0.3" r="0.75">
        <stop offset="0" stop-color="#5d4029"/>
        <stop offset="1" stop-color="#2e1d14"/>
      </radialGradient>
      <pattern
        id="shavings"
        width="47"
        height="37"
        patternUnits="userSpaceOnUse"
        patternTransform="rotate(17)"
      >
        <path
          d="M 4 6 l 5 2 M 24 12 l 3 -4 M 38 27 l 5 1 M 12 28 l 2 4 M 36 4 l 2 2 M 23 24 l 2 0"
          stroke="#a9805088"
        />
      </pattern>
    </defs>
  </svg>
}

const stars: List<(F64, F64)> = [
  (84.0, 96.0), (150.0, 170.0), (214.0, 84.0), (66.0, 250.0), (410.0, 104.0), (470.0, 190.0),
  (590.0, 236.0), (318.0, 142.0),
]

pub view Theater(children: view(), is_opening: Bool = false, ...svg) {
  <svg class="theater" viewBox="0 0 {width} {height}" ...>
    <rect width={width} height={height} fill="url(#backdrop)"/>
    <path class="moon" d="M 548 84 a 30 30 0 1 0 26 44 a 25 25 0 0 1 -26 -44 Z"/>
    for at, star in stars key at {
      <path class="moon" d="M {star.0} {star.1} q 1 5 6 6 q -5 1 -6 6 q -1 -5 -6 -6 q 5 -1 6 -6 Z"/>
    }
    <path class="hills" d="M 0 380 Q 90 330 200 384 T 420 378 T 640 362 V {floor} H 0 Z"/>
    <rect y={floor - 22.0} width={width} height={height - floor + 22.0} fill="url(#boards)"/>
    for plank in 0..15 {
      x = F64(plank - 7) * 46.0
      <path
        class="plank"
        d="M {width / 2.0 + x} {floor - 22.0} L {width / 2.0 + x * 1.3} {height}"
      />
    }
    children()
    if is_opening {
      <rect class="curtain left" width={width / 2.0} height={height}/>
      <rect class="curtain right" x={width / 2.0} width={width / 2.0} height={height}/>
    }
    <Drapes/>
  </svg>
}

view Drapes() {
  live swags = " q 40 30 80 0".repeat(8)

  <g class="drapes">
    <path d="M 0 0 H 58 Q 50 170 10 270 Q 20 380 18 {height} H 0 Z"/>
    <path d="M {width} 0 h -58 q 8 170 48 270 q -10 110 -8 {height - 270.0} H {width} Z"/>
    <path d="M 0 0 V 16 {@swags} V 0 Z"/>
    <path class="braid" d="M 0 16 {@swags} M 0 274 l 12 -4 M {width} 274 l -12 -4"/>
  </g>
}

// A puppet on its strings, with its shadow.
pub view Marionette(
  pose: Pose,
  looks: Looks,
  camera: Camera,
  slips: [Int; place_count] = [0; place_count],
) {
  live spine = pose.rod(:spine)

  <g class="marionette">
    <Strings pose={pose} camera={camera}/>
    <g transform={camera.svg()}>
      <ellipse
        class="shadow"
        cx={@spine.middle().x}
        rx={@spine.length * 0.5 + 60.0 - pose.posture.hop * 0.5}
        ry="8"
      />
      <Puppet pose={pose} looks={looks} slips={slips}/>
    </g>
  </g>
}

// The bar is as long for one puppet as for another, so it's no ruler for the spine.
pub view Strings(pose: Pose, camera: Camera) {
  live bar = point.Rod.centered(
    Point {
      x: camera.project(pose.rod(:spine).middle()).x + 14.0,
      y: 60.0 - pose.posture.hop * 0.4,
    },
    -0.35 * pose.posture.chest + 3.0 * pose.posture.tail_wave,
    200.0,
  )

  live knots = [
    pose.rod(:tail).at(pose.rod(:tail).length * 0.9),
    pose.rod(:spine).start,
    pose.rod(:thigh).end(),
    pose.rod(:upper_arm).end(),
    pose.rod(:spine).end(),
    pose.rod(:skull).at(pose.rod(:skull).length * 0.3),
  ]

  <g class="rigging">
    for at, knot in @knots key at {
      <path
        class="string"
        d="M {@bar.at(5.0 + 38.0 * F64(at)).svg()} L {camera.project(knot).svg()}"
      />
    }
    <path class="string" d="M {@bar.middle().svg()} V 0"/>
    <path
      class="control"
      d="M {@bar.start.svg()} L {@bar.end().svg()} M {@bar.at(138.0, -11.0).svg()} L {@bar.at(160.0, 11.0).svg()}"
    />
  </g>
}
