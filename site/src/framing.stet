// Frames the real signal for the debrief's small picture, whatever the scope was set to.
import ./plot
import ./rules/signal { Extremes }
import ./rules/trace { Trace, lead_in_samples, sample_count }

pub const width = 520
pub const height = 170

// Any more cycles than this would blur together.
const most_drawn_cycles = 20

// A false wave takes this many samples to show itself.
const samples_for_a_false_wave = 20

// `samples` has the x and y of each sample that falls in the picture. In a burst, `asked` has the
// left and right of the pulse that was asked for.
pub data Framed { duration: Int, outline: Text, samples: List<(Int, Int)>, asked: (Int, Int)? }

pub fn frame(trace: Trace) -> Framed {
  signal = trace.source.signal
  (from, duration) = time_window(trace)
  shown = List
    .filled_by(sample_count, i => (trace.time_of(i) - from, shown_voltage(trace, i)))
    .filter(sample => 0 <= sample.0 <= duration)

  var range = copy signal.extremes
  for (_, voltage) in shown { range.include(voltage) }

  outline = plot.envelope(0, width, x => {
    found = signal.extremes_between(from + duration * x / width, from + duration * (x + 1) / width)
    (y_of(range, found.highest), y_of(range, found.lowest))
  })

  samples = shown.map(((time, voltage)) => (time * width / duration, y_of(range, voltage)))
  asked = signal.burst.map(burst => {
    start = (burst.asked.start - from).floor_mod(signal.period)
    (start * width / duration, (start + burst.asked.width) * width / duration)
  })

  Framed { duration, outline, samples, asked }
}

// When the picture starts, and how long it lasts.
fn time_window(trace: Trace) -> (Int, Int) {
  signal = trace.source.signal

  // A line that's mostly quiet is framed round the event that's nearest to the sweep's middle,
  // since that's the one that the sweep saw most of.
  if signal.period > 5 * signal.detail {
    last_pulse = signal.burst?.pulses.last()
    length = last_pulse?.end() else signal.detail
    middle = trace.time_of(sample_count / 2)
    event = (middle + (signal.period - length) / 2).round_down(signal.period)
    if last_pulse is not none { return (event - length / 10, length * 6 / 5) }
    return (event - length, 5 * length)
  }

  wanted = samples_for_a_false_wave * trace.settings.sample_interval()
  (
    trace.time_of(lead_in_samples),
    wanted.clamp(2 * signal.period, most_drawn_cycles * signal.period),
  )
}

// The voltage that the screen gave for a sample, with what AC coupling took away put back.
fn shown_voltage(trace: Trace, index: Int) -> Int {
  above_ground = trace.heights[index] - trace.settings.ground_height()
  trace.settings.volts_across(above_ground) + trace.source.blocked_voltage(trace.settings)
}

fn y_of(range: Extremes, voltage: Int) -> Int { (range.highest - voltage) * height / range.swing() }
