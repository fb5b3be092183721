// The scope's knobs and switches: how far each one turns, what it changes and what it reads.
import ./settings {
  Coupling, Mode, Probe, Settings, Slope, clicks_per_division, first_delay_click, last_time_step,
  last_volts_step, longest_holdoff_ms, most_cycles, position_reach,
}
import ./units { divisions, exact_seconds, marking, seconds, volts }

const level_reach = 8 * clicks_per_division
const last_delay_click = 200

// A control runs from its `first` click to its `last`. A switch has a click for each of its keys.
pub table Control | label: Str  | first: Int        | last: Int {
  volts           | "Volts/div" | 0                 | last_volts_step
  position        | "Position"  | -position_reach   | position_reach
  coupling        | "Coupling"  | 0                 | Coupling.all.size - 1
  multiplier      | "Probe"     | 0                 | Probe.all.size - 1
  time            | "Time/div"  | 0                 | last_time_step
  delay           | "Delay"     | first_delay_click | last_delay_click
  level           | "Level"     | -level_reach      | level_reach
  holdoff         | "Holdoff"   | 0                 | longest_holdoff_ms
  slope           | "Slope"     | 0                 | Slope.all.size - 1
  mode            | "Mode"      | 0                 | Mode.all.size - 1
  cycles          | "Cycles"    | 1                 | most_cycles
}

// The click that a control is at. Level and a positive Delay keep their value when a scale changes,
// which can leave them beyond the knob's end.
pub fn click_of(control: Control, settings: Settings) -> Int {
  click = match control {
    :volts => settings.volts_step
    :position => settings.position
    :coupling => Int(settings.coupling)
    :multiplier => Int(settings.multiplier)
    :time => settings.time_step
    :delay => settings.delay_time() / settings.delay_per_click()
    :level => settings.level * clicks_per_division / settings.sensitivity()
    :holdoff => settings.holdoff_ms
    :slope => Int(settings.slope)
    :mode => Int(settings.mode)
    :cycles => settings.cycles
  }

  click.clamp(control.first, control.last)
}

// The settings once a control is at this click. One that's turned too far stops at its end.
pub fn turned(settings: Settings, control: Control, to: Int) -> Settings {
  click = to.clamp(control.first, control.last)
  var after = settings
  match control {
    :volts => after.volts_step = click
    :position => after.position = click
    :coupling => after.coupling = Coupling.all[click]
    :multiplier => after.multiplier = Probe.all[click]
    :time => after.time_step = click
    :delay => after.delay = if click < 0 {
      :before(-click)
    } else {
      :after(click * settings.delay_per_click())
    }
    :level => after.level = click * settings.sensitivity() / clicks_per_division
    :holdoff => after.holdoff_ms = click
    :slope => after.slope = Slope.all[click]
    :mode => after.mode = Mode.all[click]
    :cycles => after.cycles = click
  }

  after
}

// The panel, the screen and the debrief all give a setting in these words.
pub fn setting_of(control: Control, settings: Settings) -> Text {
  match control {
    :volts => marking(volts(settings.volts_per_division()))
    :position => divisions(settings.ground_height())
    :coupling => settings.coupling.label
    :multiplier => settings.multiplier.label
    :time => marking(seconds(settings.time_per_division()))
    :delay => exact_seconds(settings.delay_time())
    :level => volts(settings.shown_level())
    :holdoff => if settings.holdoff_ms == 0 { "Off" } else { "{settings.holdoff_ms} ms" }
    :slope => settings.slope.label
    :mode => settings.mode.label
    :cycles => "{settings.cycles}"
  }
}
