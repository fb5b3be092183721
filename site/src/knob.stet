// A rotary knob, which is turned by dragging, the wheel, the keys or its two buttons.
import icons { Icon }

// A trackpad sends many small movements, which have to add up to this much for one click.
const wheel_pixels_per_click = 40.0

data Grip { pointer: Int, x: F64, y: F64, value: Int }

// `shown` is the value in words. `travel` is how many pixels of dragging make one click.
pub view Knob(
  label: Str,
  tip: Str,
  value: Int,
  low: Int,
  high: Int,
  shown: Str,
  travel: F64,
  on.turn: Int,
) {
  var grip: Grip? = none
  var wheeled = 0.0
  live angle = 280 * (value - low) / (high - low) - 140

  // A setting may lie beyond the knob's end, and pushing against that end mustn't pull it back.
  fn turn_to(wanted: Int) {
    reached = wanted.clamp(low, high)
    if reached != value { on.turn(reached) }
  }

  fn drag(event: PointerEvent) {
    held = @grip else return
    if event.id != held.pointer { return }
    distance = (event.client_x - held.x) + (held.y - event.client_y)
    turn_to(held.value + (distance / travel).round().to_int_clamped(low - high, high - low))
  }

  fn wheel(event: PointerEvent) {
    if event.ctrl { return }
    event.prevent_default()
    @wheeled += event.dy
    if @wheeled.abs() < wheel_pixels_per_click { return }
    turn_to(if @wheeled < 0.0 { value + 1 } else { value - 1 })
    @wheeled = 0.0
  }

  fn press(event: KeyEvent) {
    if event.alt or event.ctrl or event.meta { return }
    step = if event.shift { 10 } else { 1 }
    match event.key {
      "ArrowUp" | "ArrowRight" => turn_to(value + step)
      "ArrowDown" | "ArrowLeft" => turn_to(value - step)
      "Home" => turn_to(low)
      "End" => turn_to(high)
      else => return
    }

    event.prevent_default()
  }

  <div class="knob">
    <span class="name" data-tip={tip}>{label}</span>
    <button
      class="plain"
      tabindex="-1"
      aria-label="Lower {label}"
      disabled={value <= low}
      on.click={turn_to(value - 1)}
    >
      <Icon name={icons.minus}/>
    </button>
    <div
      class="dial"
      role="slider"
      tabindex="0"
      aria-label={label}
      aria-valuemin={low}
      aria-valuemax={high}
      aria-valuenow={value}
      aria-valuetext={shown}
      on.pointerdown={
        if event.button == 0 {
          @grip = Grip { pointer: event.id, x: event.client_x, y: event.client_y, value }
        }
      }
      on.pointermove={drag(event)}
      on.pointerup={@grip = none}
      on.pointercancel={@grip = none}
      on.wheel={wheel(event)}
      on.keydown={press(event)}
    >
      <div class="cap" style.rotate="{@angle}deg"></div>
    </div>
    <button
      class="plain"
      tabindex="-1"
      aria-label="Raise {label}"
      disabled={value >= high}
      on.click={turn_to(value + 1)}
    >
      <Icon name={icons.plus}/>
    </button>
    <span class="shown">{shown}</span>
  </div>
}
