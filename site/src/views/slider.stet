import icons { Icon }

// A slider with a button at each end for single steps. On one that `wraps`, as a year or a compass
// does, the buttons go on round past the ends.
pub view Slider(
  label: Str,
  reading: Str,
  setting: Int,
  low: Int,
  high: Int,
  less: Str,
  more: Str,
  wraps: Bool = false,
  on.set: Int,
) {
  fn step(by: Int) {
    next = setting + by
    on.set(if wraps { low + (next - low).floor_mod(high - low + 1) } else { next.clamp(low, high) })
  }

  <div class="slider">
    <button class="ghost icon small" aria-label={less} on.click={step(-1)}>
      <Icon name={icons.minus}/>
    </button>
    <input
      type="range"
      aria-label={label}
      aria-valuetext={reading}
      min={low}
      max={high}
      value={setting}
      on.input={on.set(value)}
    />
    <button class="ghost icon small" aria-label={more} on.click={step(1)}>
      <Icon name={icons.plus}/>
    </button>
  </div>
}
