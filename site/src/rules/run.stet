// A run of triggered sweeps, one after another. A burst has several crossings, so the sweeps may
// not all show the same part of it.
import ./settings { Settings, screen_width }
import ./signal { millisecond }
import ./trace { Source, Trace, arming_time, can_trigger, sweep, true_delay, true_level }
import ./trigger { crosses, never_crosses, next_crossing }

// The screen shows each sweep of a run for this long, which is slow enough not to flash.
pub const hop_ms = 400

// A burst or a kick comes at the start of its period, and is over by the middle.
pub fn quiet_time(source: Source) -> Int { source.signal.period / 2 }

// For how long after a trigger the scope ignores crossings.
fn busy_time(settings: Settings) -> Int {
  max(settings.time_at(screen_width), settings.holdoff_ms * millisecond)
}

// `time` is the first crossing in the chosen direction that's strictly later than `after`.
spec fn is_first_after(source: Source, settings: Settings, after: Int, time: Int) -> Bool {
  level = true_level(source, settings)
  time > after
    and crosses(source.signal, level, settings.slope, time)
    and never_crosses(source.signal, level, settings.slope, after, time - 1)
}

// The sweep has reached the right edge, and Holdoff has passed since its trigger.
spec fn ready_after(settings: Settings, trigger: Int) -> Int {
  right_edge = trigger + true_delay(settings) + 10 * settings.time_per_division()
  max(right_edge, trigger + 1_000_000 * settings.holdoff_ms)
}

spec fn is_same_point(source: Source, a: Int, b: Int) -> Bool {
  a.floor_mod(source.signal.period) == b.floor_mod(source.signal.period)
}

// The sweep that follows a burst's first is triggered at another point of the signal's period.
pub spec fn is_unsteady(source: Source, settings: Settings) -> Bool {
  any first: Int {
    is_first_after(source, settings, source.signal.period / 2, first) and any second: Int {
      is_first_after(source, settings, ready_after(settings, first), second)
        and not is_same_point(source, first, second)
    }
  }
}

// When each sweep of a run is triggered, until they start to repeat.
pub fn triggers_of(source: Source, settings: Settings) -> List<Int> {
  claim result.is_empty() != can_trigger(source, settings)
  claim if result.size > 0 {
    is_first_after(source, settings, source.signal.period / 2, result[0])
  }

  claim every i in 1..result.size {
    is_first_after(source, settings, ready_after(settings, result[i - 1]), result[i])
  }

  // No point of the period is in it twice, and the next sweep would repeat one that is.
  claim every later in 0..result.size {
    every earlier in 0..later { not is_same_point(source, result[earlier], result[later]) }
  }

  claim if result.size > 0 {
    every next: Int {
      if is_first_after(source, settings, ready_after(settings, result[result.size - 1]), next) {
        any time in result { is_same_point(source, time, next) }
      }
    }
  }

  (signal, level) = (source.signal, source.threshold(settings))
  var times = List<Int>(), ready_at = quiet_time(source)
  loop {
    invariant if times.size == 0 {
      ready_at == signal.period / 2
    } else {
      ready_at == ready_after(settings, times[times.size - 1])
        and is_first_after(source, settings, signal.period / 2, times[0])
    }

    time = next_crossing(signal, level, settings.slope, ready_at) else return times
    if times.any(it => it.floor_mod(signal.period) == time.floor_mod(signal.period)) {
      return times
    }

    times.push(time)
    ready_at = time + busy_time(settings)
  }
}

// Whether the sweeps would be triggered at different points of the signal's period.
pub fn hops(source: Source, settings: Settings) -> Bool {
  claim result == is_unsteady(source, settings)

  triggers_of(source, settings).size > 1
}

fn sweep_from(source: Source, settings: Settings, trigger: Int) -> Trace {
  sweep(source, settings, trigger - 1) else panic("a crossing always triggers a sweep")
}

pub fn sweeps_of(source: Source, settings: Settings) -> List<Trace> {
  claim result.size == triggers_of(source, settings).size
  claim every i, trace in result {
    trace.source == source
      and trace.settings == settings
      and trace.is_triggered
      and trace.start == triggers_of(source, settings)[i]
  }

  triggers_of(source, settings).map(time => sweep_from(source, settings, time))
}

// The sweep that's bright this long after the scope was switched on, or none if the screen is
// blank.
pub fn bright_sweep(source: Source, settings: Settings, elapsed_ms: Int) -> Trace? {
  claim (result is not none) == (settings.mode == :auto or can_trigger(source, settings))
  claim if result is some(trace) { trace.source == source and trace.settings == settings }

  // It's triggered exactly when a lone sweep would be, and then it's the run's next every 0.4 s.
  spec lone = sweep(source, settings, arming_time(source.signal, elapsed_ms))
  claim if lone is some(first) and first.is_triggered {
    run = triggers_of(source, settings)
    result is some(trace)
      and trace.is_triggered
      and trace.start == run[elapsed_ms.floor_div(400).floor_mod(run.size)]
  } else {
    result == lone
  }

  caught = try sweep(source, settings, arming_time(source.signal, elapsed_ms))
  if not caught.is_triggered { return caught }

  triggers = triggers_of(source, settings)
  sweep_from(source, settings, triggers[elapsed_ms.floor_div(hop_ms).floor_mod(triggers.size)])
}
