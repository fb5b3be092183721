// The scope's knobs and switches, and what each one reads.
import ./settings { Settings }
import ./units { divisions, exact_seconds, marking, seconds, volts }

pub table Control | label: Str {
  volts           | "Volts/div"
  position        | "Position"
  coupling        | "Coupling"
  multiplier      | "Probe"
  time            | "Time/div"
  delay           | "Delay"
  level           | "Level"
  holdoff         | "Holdoff"
  slope           | "Slope"
  mode            | "Mode"
  cycles          | "Cycles"
}

// The panel, the screen and the debrief all give a setting in these words.
pub fn setting_of(control: Control, settings: Settings) -> Text {
  match control {
    :volts => marking(volts(settings.volts_per_division()))
    :position => divisions(settings.ground_height())
    :coupling => settings.coupling.label
    :multiplier => settings.multiplier.label
    :time => marking(seconds(settings.time_per_division()))
    :delay => exact_seconds(settings.delay_time())
    :level => volts(settings.shown_level())
    :holdoff => if settings.holdoff_ms == 0 { "Off" } else { "{settings.holdoff_ms} ms" }
    :slope => settings.slope.label
    :mode => settings.mode.label
    :cycles => "{settings.cycles}"
  }
}
