// The scope's display.
import ./bench
import ./cursors { CursorLines }
import ./dragging
import ./plot
import ./room { Room }
import ./rules/controls { Control, setting_of }
import ./rules/measure { frequency_of, lead_in_width }
import ./rules/settings { points_per_division, screen_top, screen_width }
import ./rules/units

// Cycles that are fewer points wide than this would merge under the overlay's usual thick line.
const narrowest_cycle = 20

live is_blurred = bench.source.signal.period < bench.settings.time_across(narrowest_cycle)

pub view Screen() {
  <div class="screen" class.revealed={bench.verdict is not none}>
    <StatusLine/>
    <svg
      id="display"
      viewBox="{plot.left} {plot.top} {plot.width} {plot.height}"
      class.measures-voltage={bench.job.quantity.is_voltage}
      on.pointerdown={dragging.press(event)}
      on.pointermove={dragging.move(event)}
      on.pointerup={dragging.release(event)}
      on.pointercancel={dragging.release(event)}
      role="img"
      aria-label="The oscilloscope's screen"
    >
      <Graticule/>
      for age, earlier in bench.afterglow key age {
        <polyline
          class="afterglow"
          opacity={0.4 / F64(age + 1)}
          points={plot.polyline(earlier.heights)}
        />
      }
      for i, other in bench.faint_sweeps key i {
        <polyline class="faint" points={plot.polyline(other.heights)}/>
      }
      if bench.trace is some(trace) {
        if bench.verdict is not none {
          for i, (left, right) in plot.asked_pulses(trace) key i {
            <rect
              class="asked"
              x={left}
              y={-screen_top}
              width={right - left}
              height={2 * screen_top}
            />
          }
          <polygon class="truth" class.blurred={@is_blurred} points={plot.real_signal(trace)}/>
        }
        <Beam points={plot.polyline(trace.heights)}/>
      } else {
        <text class="notice" x={screen_width / 2} y="-40">
          "Waiting for the signal to cross the level"
        </text>
      }
      <Markers/>
      <CursorLines/>
    </svg>
    <ScaleLine/>
    <Legend/>
  </div>
}

view Beam(points: Str) {
  <polyline class="halo" points={points}/>
  <polyline class="trace" points={points}/>
}

// The ways in which the overlay may differ from what a student expects of the real signal.
table Caveat | words: Str {
  too_fast   | "too fast to make out"
  without_dc | "less its DC"
  mislabeled | "at the marked scale"
}

fn applies(caveat: Caveat) -> Bool {
  match caveat {
    :too_fast => @is_blurred
    :without_dc => bench.settings.coupling == :ac
    :mislabeled => bench.settings.multiplier != bench.source.probe
  }
}

fn legend_with(caveats: [Caveat]) -> Text {
  if bench.verdict is none { return "Real signal, hidden until you hand in" }
  "Real signal" + caveats.map(it => ", {it.words}").join("")
}

// It keeps room for every caveat at once.
view Legend() {
  <p class="legend">
    <Room texts={[legend_with(Caveat.all)]}>
      {legend_with(Caveat.all.filter(it => applies(it)))}
    </Room>
  </p>
}

view Graticule() {
  <g class="graticule">
    for x in 0..=screen_width by points_per_division {
      <line x1={x} x2={x} y1={-screen_top} y2={screen_top}/>
    }
    for y in -screen_top..=screen_top by points_per_division {
      <line x1="0" x2={screen_width} y1={y} y2={y}/>
    }
    <path
      class="ticks"
      d="M -1 0 H {screen_width} M {screen_width / 2} {-screen_top - 1} V {screen_top}"
    />
  </g>
}

// A marker whose place is off the screen waits at the edge, and is drawn hollow.
view Markers() {
  live ground = bench.settings.ground_height()
  live level = bench.settings.level_height()
  live shown_level = @level.clamp(-screen_top, screen_top)
  live trigger = bench.settings.trigger_place()
  live is_trigger_shown = @trigger >= -lead_in_width

  <rect
    class="lead-in"
    x={-lead_in_width - 8}
    y={plot.top}
    width={lead_in_width + 8}
    height={plot.height}
  />
  <g class="marker ground" transform="translate({-lead_in_width} {-@ground})">
    <path d="M 0 0 l -12 -15 h -24 v 30 h 24 z"/>
    <text x="-22" y="8">"0"</text>
  </g>
  <g
    class="marker level"
    class.beyond={@level != @shown_level}
    transform="translate({screen_width} {-@shown_level})"
  >
    <line x1={-screen_width - lead_in_width}/>
    <path d="M 0 0 l 12 -15 h 24 v 30 h -24 z"/>
    <text x="22" y="8">"T"</text>
    if bench.is_triggered and @is_trigger_shown { <circle cx={@trigger - screen_width} r="9"/> }
  </g>
  <g class="trigger-place" transform="translate({max(@trigger, -lead_in_width)} {screen_top})">
    if @is_trigger_shown {
      <line y1={-2 * screen_top}/>
      <path d="M 0 -2 l 16 24 h -32 z"/>
    } else {
      <path class="pointer" d="M -4 8 l 30 -13 v 26 z"/>
    }
  </g>
}

table state_of(is_triggered: Bool, is_blank: Bool, is_running: Bool) -> Str {
  true | _    | _     => "Triggered"
  _    | true | _     => "Waiting"
  _    | _    | true  => "Rolling"
  _    | _    | false => "Stopped, not triggered"
}

fn shown(control: Control) -> Text { setting_of(control, bench.settings) }

view StatusLine() {
  live state = state_of(bench.is_triggered, bench.is_blank, bench.is_running)

  <div class="readouts">
    <span id="trigger-state" class.locked={bench.is_triggered}>{@state}</span>
    <span id="gap">"Δ {cursors.span(bench.cursors.gap())}"</span>
    <span class="trigger">"{shown(:slope)} at {shown(:level)}"</span>
  </div>
}

view ScaleLine() {
  live sampling = units.hertz(frequency_of(bench.settings.sample_interval()))

  <div class="readouts scales">
    <span class="vertical">"{shown(:volts)}/div {shown(:coupling)}"</span>
    <span>"{shown(:time)}/div"</span>
    <span id="delay">"Delay {shown(:delay)}"</span>
    <span>"Sampling {units.marking(@sampling)}"</span>
  </div>
}
