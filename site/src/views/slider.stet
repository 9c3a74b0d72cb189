import icons { Icon }
import ../rules/pin { Step }
import ./range { Range }

// A slider with a button at each end for single steps. On one that `wraps`, as a year or a compass
// does, the buttons go on round past the ends. One that `has_gaps` can't rest at every setting, so
// it leaves the buttons' steps and the arrow keys' to `on.step`.
pub view Slider(
  label: Str,
  reading: Str,
  setting: Int,
  low: Int,
  high: Int,
  less: Str,
  more: Str,
  wraps: Bool = false,
  has_gaps: Bool = false,
  on.set: Int,
  on.step: Step,
) {
  fn step(way: Step) {
    if has_gaps { return on.step(way) }
    next = setting + way.sign
    on.set(if wraps { low + (next - low).floor_mod(high - low + 1) } else { next.clamp(low, high) })
  }

  fn press(event: KeyEvent) {
    if not has_gaps or event.alt or event.ctrl or event.meta { return }
    match event.key {
      "ArrowLeft" | "ArrowDown" => step(:back)
      "ArrowRight" | "ArrowUp" => step(:forward)
      else => return
    }

    event.prevent_default()
  }

  <div class="slider">
    <button class="ghost icon small" aria-label={less} on.click={step(:back)}>
      <Icon name={icons.minus}/>
    </button>
    <Range
      class="track"
      aria-label={label}
      aria-valuetext={reading}
      min={low}
      max={high}
      setting={setting}
      on.set={on.set(value)}
      on.keydown={press(event)}
    />
    <button class="ghost icon small" aria-label={more} on.click={step(:forward)}>
      <Icon name={icons.plus}/>
    </button>
  </div>
}
