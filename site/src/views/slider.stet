import icons { Icon }
import ../rules/step { Step }
import ./range { Range }

// A slider with a button at each end. A button or an arrow key asks for a step, and the slider's
// owner decides where that leads. A key asks for none past an end of the slider, unless
// `keys_wrap`.
pub view Slider(
  label: Str,
  reading: Str,
  setting: Int,
  low: Int,
  high: Int,
  less: Str,
  more: Str,
  keys_wrap: Bool = false,
  on.set: Int,
  on.step: Step,
) {
  fn press(event: KeyEvent) {
    if event.alt or event.ctrl or event.meta { return }
    step: Step = match event.key {
      "ArrowLeft" | "ArrowDown" => :back
      "ArrowRight" | "ArrowUp" => :forward
      else => return
    }

    event.prevent_default()
    if keys_wrap or low <= setting + step.sign <= high { on.step(step) }
  }

  <div class="slider">
    <button class="ghost icon small" aria-label={less} on.click={on.step(:back)}>
      <Icon name={icons.minus}/>
    </button>
    <Range
      class="track"
      aria-label={label}
      aria-valuetext={reading}
      min={low}
      max={high}
      setting={setting}
      on.set={on.set(value)}
      on.keydown={press(event)}
    />
    <button class="ghost icon small" aria-label={more} on.click={on.step(:forward)}>
      <Icon name={icons.plus}/>
    </button>
  </div>
}
