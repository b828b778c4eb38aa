import ./art/bones { Puppet }
import ./motion/dance
import ./motion/pose
import ./rules/animal

var seconds = 0.0

task keep_time {
  started = await Window.next_frame()
  loop { @seconds = (await Window.next_frame() - started) / 1000.0 }
}

view Page() {
  <main class="dark">
    for number in 1..=6 {
      beast = animal.invent(number)
      posture = dance.posture_at(dance.routine(number), @seconds)
      <svg viewBox="-300 -420 640 440" width="420" role="img" aria-label={beast.name}>
        <Puppet
          pose={pose.strike(pose.lengths_of(beast.deal.original()), posture)}
          looks={beast.looks}
        />
      </svg>
    }
  </main>
}
