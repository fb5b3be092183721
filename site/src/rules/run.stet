// A run of triggered sweeps, one after another. A burst has several crossings, so the sweeps may
// not all show the same part of it.
import ./settings { Settings, screen_width }
import ./signal { millisecond }
import ./trace { Source, Trace, arming_time, awaited_crossing, sweep }
import ./trigger { next_crossing }

// The screen shows each sweep of a run for this long, which is slow enough not to flash.
pub const hop_ms = 400

// A burst or a kick comes at the start of its period, and is over by the middle.
pub fn quiet_time(source: Source) -> Int { source.signal.period / 2 }

// For how long after a trigger the scope ignores crossings.
fn busy_time(settings: Settings) -> Int {
  max(settings.time_at(screen_width), settings.holdoff_ms * millisecond)
}

// When each sweep of a run is triggered, until they start to repeat.
pub fn triggers_of(source: Source, settings: Settings) -> List<Int> {
  (signal, level) = (source.signal, source.threshold(settings))
  var times = List<Int>(), ready_at = quiet_time(source)
  loop {
    time = next_crossing(signal, level, settings.slope, ready_at) else return times
    if times.any(it => it.floor_mod(signal.period) == time.floor_mod(signal.period)) {
      return times
    }

    times.push(time)
    ready_at = time + busy_time(settings)
  }
}

// Whether the sweeps would be triggered at different points of the signal's period.
pub fn hops(source: Source, settings: Settings) -> Bool { triggers_of(source, settings).size > 1 }

fn sweep_from(source: Source, settings: Settings, trigger: Int) -> Trace {
  sweep(source, settings, trigger - 1) else panic("a crossing always triggers a sweep")
}

pub fn sweeps_of(source: Source, settings: Settings) -> List<Trace> {
  triggers_of(source, settings).map(time => sweep_from(source, settings, time))
}

// The sweep that's bright this long after the scope was switched on, or none if the screen is
// blank.
pub fn bright_sweep(source: Source, settings: Settings, elapsed_ms: Int) -> Trace? {
  armed_at = arming_time(source.signal, elapsed_ms)
  if awaited_crossing(source, settings, armed_at) is none {
    return sweep(source, settings, armed_at)
  }

  triggers = triggers_of(source, settings)
  sweep_from(source, settings, triggers[elapsed_ms.floor_div(hop_ms).floor_mod(triggers.size)])
}
