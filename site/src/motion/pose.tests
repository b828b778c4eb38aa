type Tick = Int where 0 <= it <= 1000

fn pose_at(figure: Figure, seed: Int, seconds: F64) -> Pose {
  strike(lengths_of(figure), dance.posture_at(dance.routine(seed), seconds))
}

fn are_joined(pose: Pose, first: Place, second: Place) -> Bool {
  (pose.rod(first).end() - pose.rod(second).start).length() < 0.001
}

test "a dancing puppet stays strung together, at its true lengths" (
  figure: Figure,
  seed: u16,
  tick: Tick,
) {
  pose = pose_at(figure, seed, F64(tick) / 60.0)
  expect are_joined(pose, :spine, :neck) and are_joined(pose, :neck, :skull)
  expect are_joined(pose, :upper_arm, :forearm) and are_joined(pose, :thigh, :shin)
  expect (pose.rod(:tail).start - pose.rod(:spine).start).length() < 0.001
  for part in pose.parts {
    expect part.rod.length
      == Bone { shape: part.place.shape, step: figure[Int(part.place)] }.length()
    expect part.rod.start.y < 0.0 and part.rod.end().y < 0.0
  }
}

test "any two puppets hold their necks, tails and limbs alike" (
  one: Figure,
  other: Figure,
  tick: Tick,
) {
  (first, second) = (pose_at(one, 3, F64(tick) / 60.0), pose_at(other, 3, F64(tick) / 60.0))
  for place in Place.all.filter(place => place != :spine) {
    expect first.rod(place).degrees == second.rod(place).degrees
  }
}

test "long front legs tip the back up, so that both ends reach the floor" {
  pose = strike(lengths_of([0, 0, 0, 0, 3, 0, 0, 0]), Posture {})
  expect pose.rod(:spine).degrees < -10.0
  expect pose.rod(:forearm).end().y.is_near(-hoof_height, 8.0)
  expect pose.rod(:shin).end().y.is_near(-hoof_height, 8.0)
}

test "no joint jumps between one frame and the next, even where the routine repeats" {
  seed = each(1..=8)
  var before = pose_at([0; 8], seed, 0.0)
  for tick in 1..=540 {
    now = pose_at([0; 8], seed, F64(tick) / 60.0)
    for at, part in now.parts {
      expect (part.rod.end() - before.parts[at].rod.end()).length() < 25.0
    }

    before = now
  }
}
