// Checks the two bursts against a plain model, which knows only when their pulses start and end.
import random
import ./controls { turned }
import ./flaws { Flaw, flaws_of }
import ./jobs { Job }
import ./remedies { Remedy, remedy_for }
import ./run { bright_sweep, triggers_of }
import ./settings { Settings, Slope }
import ./signal { Pulse, millisecond }

// With Level at half height, the crossings are the pulses' own edges.
data Model {
  edges: List<Int>,
  period: Int,
  asked: Pulse,
  division: Int,
  delay: Int,
  holdoff_ms: Int,
}

// The point of the period at which each sweep is triggered, until the first comes round again.
fn Model.run(self) -> List<Int> {
  var run: List<Int> = [@edges[0]]
  loop {
    last = run[run.size - 1]
    ready = (last + max(@delay + 10 * @division, @holdoff_ms * millisecond)) % @period
    next = @edges.first_where(edge => edge > ready) else @edges[0]
    if next == run[0] { return run }
    run.push(next)
  }
}

fn Model.is_in_view(self) -> Bool {
  left = @edges[0] + @delay
  List
    .filled_by(300, n => @asked.start + (n - 30) * @period)
    .any(
      start => left - @division * 4 / 10 <= start and start + @asked.width <= left + 10 * @division
    )
}

fn Model.steady_holdoffs(self) -> List<Int> {
  List.filled_by(101, ms => ms).filter(holdoff_ms => Model { ..self, holdoff_ms }.run().size == 1)
}

fn is_nearest_above(choices: [Int], now: Int) -> Bool {
  above = choices.filter(it => it > now).min() else return false
  below = choices.filter(it => it < now).max() else return true
  above - now < now - below
}

fn Model.blame(self) -> List<(Flaw, Remedy)> {
  if @run().size > 1 {
    steady = @steady_holdoffs()
    if steady.is_empty() {
      return [(:unsteady, if @delay > 0 { :less_delay } else { :sweep_faster })]
    }

    return [
      (
        :unsteady,
        if is_nearest_above(steady, @holdoff_ms) { :more_holdoff } else { :less_holdoff },
      ),
    ]
  }

  if @is_in_view() { return [] }
  with_view = List
    .filled_by(221, i => (i - 20) * @division / 2)
    .filter(delay => Model { ..self, delay }.is_in_view())
  if with_view.is_empty() { return [(:out_of_view, :sweep_slower)] }

  // Leaving out the clicks that can't be steadied may change the way to turn, but not the blame.
  usable = with_view.filter(delay => not Model { ..self, delay }.steady_holdoffs().is_empty())
  [(:out_of_view, if is_nearest_above(usable, @delay) { :more_delay } else { :less_delay })]
}

test "a burst's run of sweeps, and what's blamed, are as the model says" (seed: u32) {
  set_time_limit(120s)
  var rng = random.new(seed)
  for job in [Job.remote, :reply] {
    source = job.source(seed)
    burst = source.signal.burst else panic("it's a burst")
    var chosen = Settings {
      ..job.first_settings(),
      level: 2_500_000,
      slope: Slope.all[rng.below(2)],
    }

    // Delay is set at one scale, and may be left between clicks or beyond the end at another.
    chosen = turned(chosen, :time, rng.between(4, 17))
    chosen = turned(chosen, :delay, rng.between(-20, 200) / rng.between(1, 4))
    chosen = turned(chosen, :time, chosen.time_step + rng.between(-2, 1))
    chosen = turned(chosen, :holdoff, rng.between(0, 100) * rng.below(2))
    model = Model {
      edges: burst.pulses.map(it => if chosen.slope == :rising { it.start } else { it.end() }),
      period: source.signal.period,
      asked: burst.asked,
      division: chosen.time_per_division(),
      delay: chosen.delay_time(),
      holdoff_ms: chosen.holdoff_ms,
    }

    expect triggers_of(source, chosen).map(time => time % model.period) == model.run()
    trace = bright_sweep(source, chosen, seed) else panic("it's triggered")
    found = flaws_of(trace, :width).filter(flaw => flaw is :unsteady | :out_of_view)
    expect found.map(flaw => (flaw, remedy_for(flaw, trace, :width))) == model.blame()
  }
}

test "when two clicks of Holdoff are as near, the advice is to turn it down" {
  // Reply is steady with Holdoff at 19 or 21 ms.
  (source, chosen) =
    (Job.reply.source(7), Settings { ..Job.reply.first_settings(), holdoff_ms: 20 })
  trace = bright_sweep(source, chosen, 0) else panic("it's triggered")
  expect remedy_for(:unsteady, trace, :width) == :less_holdoff
}
