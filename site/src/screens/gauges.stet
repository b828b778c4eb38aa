// Small charts that the report and the sketchbook share.
import ../rules/wording

// A bar reaches the end of its track at this many half steps.
const longest_bar = 8.0

// A bar that grows left of center for a bone that's too short, and right for one that's too long.
pub view SlipBar(half_steps: F64) {
  live share = 50.0 * min(half_steps.abs() / longest_bar, 1.0)

  <span class="slip" class.long={half_steps > 0.0} class.short={half_steps < 0.0}>
    <span class="track" aria-hidden="true"><span style.width="{@share}%"></span></span>
    {wording.slip(half_steps)}
  </span>
}

// A needle that's in the middle at 100% of the animal's oddness, and at an end 50 points away.
pub view LeanGauge(percent: Int) {
  <div class="gauge" aria-hidden="true">
    <div class="dial"><span style.left="{(percent - 50).clamp(0, 100)}%"></span></div>
    <span>"Ordinary"</span>
    <span>"Caricature"</span>
  </div>
}
