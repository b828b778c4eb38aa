// How a puppet falls when its strings are cut.
import ./dance { ease }
import ./point { Point, Rod }
import ./pose { Part, Pose }

const gravity = 1900.0

// The middle of a fallen bone is this far above the floor.
const resting_height = 14.0

pub fn fallen(standing: Pose, seconds: F64) -> Pose {
  Pose {
    ..standing,
    parts: standing.parts.map(part => Part { ..part, rod: fall(part.rod, seconds) }),
  }
}

// A bone drops, bounces once, skids outward a little, and ends up lying flat.
fn fall(rod: Rod, seconds: F64) -> Rod {
  start = rod.middle()
  drop = max(0.0, -resting_height - start.y)
  landing = (2.0 * drop / gravity).sqrt()
  after = seconds - landing
  y = if after < 0.0 {
    start.y + gravity * seconds * seconds / 2.0
  } else {
    start.y + drop - max(0.0, gravity * after * (0.3 * landing - after / 2.0))
  }

  settled = ease(seconds / (landing + 0.3))
  flat = (rod.degrees / 180.0).round() * 180.0
  middle = Point { x: start.x * (1.0 + 0.15 * settled), y }
  Rod.centered(middle, rod.degrees + (flat - rod.degrees) * settled, rod.length)
}

test "the fall starts from the last step of the dance, and ends flat on the floor" {
  standing = pose.strike(pose.lengths_of([0, 5, 0, 0, 4, 4, 0, 0]), dance.Posture { hop: 40.0 })
  for at, part in fallen(standing, 0.0).parts {
    expect (part.rod.end() - standing.parts[at].rod.end()).length() < 0.001
  }

  for part in fallen(standing, 1.2).parts {
    expect part.rod.start.y.is_near(-resting_height, 0.001)
    expect part.rod.end().y.is_near(-resting_height, 0.001)
  }
}
