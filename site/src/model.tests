// Works the page beside a plain model of the bench, and reads all of the screen after each step.
// `sweep` and `judge` are proved, so this is what carries their rules to what the student sees.
import random
import test_tabs { BrowserTab, css, wait }
import ./helpers { open_job, points_of, shown_on, start_job, text_of, turn }
import ./rules/attempt { Attempt }
import ./rules/jobs { Job }
import ./rules/measure { Cursors }
import ./rules/settings { Coupling, Mode, Probe, Settings, Slope }
import ./rules/trace { Source, Trace, arming_time, sweep }
import ./rules/trigger { next_crossing }
import ./rules/verdict { Verdict, judge }
import ./rules/units { amount, divisions, exact_seconds, hertz, marking, seconds, volts }

with test_tabs

data Model {
  job: Job,
  source: Source,
  settings: Settings,
  cursors: Cursors,
  verdict: Verdict? = none,
}

fn Model.new(job: Job, seed: Int) -> Model {
  cursors = Attempt(job, seed).cursors
  Model { job, source: job.source(seed), settings: job.first_settings(), cursors }
}

// The scope's clock is run to this time, and then the test waits no more.
const now_ms = 500

fn Model.first_sweep(self, at_ms: Int = now_ms) -> Trace? {
  sweep(@source, @settings, arming_time(@source.signal, at_ms))
}

// Every sweep from the first of a burst until that one comes round again.
fn Model.run(self) -> List<Trace> {
  (signal, level) = (@source.signal, @source.threshold(@settings))
  var run = List<Trace>(), armed_at = -signal.period / 3
  while next_crossing(signal, level, @settings.slope, armed_at) is some(time) {
    if run.first() is some(first) and (time - first.start) % signal.period == 0 { break }
    run.push(sweep(@source, @settings, time - 1) else panic("that's a crossing"))
    right_edge = time + delay_of(@settings) + 10 * @settings.time_per_division()
    armed_at = max(right_edge, time + 1_000_000 * @settings.holdoff_ms)
  }

  run
}

// By now an unsteady trace has hopped once.
fn Model.trace(self) -> Trace? {
  first = try @first_sweep()
  if first.is_triggered { @run().get(1) else first } else { first }
}

fn delay_of(chosen: Settings) -> Int {
  match chosen.delay {
    :before(clicks) => -clicks * chosen.time_per_division() / 2
    :after(time) => time
  }
}

type Step =
  | volts
  | position
  | coupling
  | multiplier
  | time
  | delay
  | level
  | holdoff
  | slope
  | mode
  | cursor_a
  | cursor_b
  | cycles
  | hand_in
  | put_back

fn Model.take_step(edit self, tab: BrowserTab, step: Step, clicks: Int) {
  edit chosen = @settings
  (first, last) = if @job.quantity == :peak_to_peak { (-400, 400) } else { (-40, 1000) }
  match step {
    :volts => {
      turn(tab, "Volts/div", clicks)
      chosen.volts_step = (chosen.volts_step + clicks).clamp(0, 11)
    }
    :time => {
      turn(tab, "Time/div", clicks)
      chosen.time_step = (chosen.time_step + clicks).clamp(0, 17)
    }
    :delay => {
      turn(tab, "Delay", 7 * clicks)
      click = chosen.time_per_division() / 2
      from = min(delay_of(chosen) / click, 200)
      to = (from + 7 * clicks).clamp(-20, 200)
      if to != from {
        chosen.delay = if to < 0 { :before(-to) } else { :after(to * click) }
      }
    }
    :position => {
      turn(tab, "Position", 11 * clicks)
      chosen.position = (chosen.position + 11 * clicks).clamp(-40, 40)
    }
    :level => {
      turn(tab, "Level", 11 * clicks)
      click = chosen.sensitivity() / 10
      from = (chosen.level / click).clamp(-80, 80)
      to = (from + 11 * clicks).clamp(-80, 80)
      if to != from { chosen.level = to * click }
    }
    :holdoff => {
      turn(tab, "Holdoff", 11 * clicks)
      chosen.holdoff_ms = (chosen.holdoff_ms + 11 * clicks).clamp(0, 100)
    }
    :coupling => {
      chosen.coupling = Coupling.all[1 - Int(chosen.coupling)]
      tab.click(chosen.coupling.label)
    }
    :multiplier => {
      chosen.multiplier = Probe.all[(Int(chosen.multiplier) + clicks).floor_mod(3)]
      tab.click(chosen.multiplier.label)
    }
    :slope => {
      chosen.slope = Slope.all[1 - Int(chosen.slope)]
      tab.click(chosen.slope.label)
    }
    :mode => {
      chosen.mode = Mode.all[1 - Int(chosen.mode)]
      tab.click(chosen.mode.label)
    }
    :cursor_a => {
      turn(tab, "Cursor A", 21 * clicks)
      @cursors.a = (@cursors.a + 21 * clicks).clamp(first, last)
    }
    :cursor_b => {
      turn(tab, "Cursor B", 21 * clicks)
      @cursors.b = (@cursors.b + 21 * clicks).clamp(first, last)
    }
    :cycles => if @job is :tone | :sonar {
      turn(tab, "Cycles", 11 * clicks)
      chosen.cycles = (chosen.cycles + 11 * clicks).clamp(1, 20)
    }
    :hand_in => if @verdict is none and @judged() is some(given) {
      tab.click("Hand in")
      @verdict = given
    }
    :put_back => if @has_strayed() and @verdict is some(given) {
      tab.click("Put back my settings")
      (@settings, @cursors) = (given.trace.settings, given.cursors)
    }
  }
}

fn Model.judged(self) -> Verdict? { judge(try @trace(), @job.quantity, @cursors) }

fn Model.has_strayed(self) -> Bool {
  @verdict is some(given) and (given.trace.settings, given.cursors) != (@settings, @cursors)
}

// Samples are four points apart, and the grid starts at the eleventh.
fn line_of(trace: Trace) -> Text {
  List.filled_by(261, i => "{4 * i - 40},{-trace.heights[i]}").join(" ")
}

fn Model.check_lines(self, tab: BrowserTab) {
  var sweeps = List<Trace>()
  if @trace()?.is_triggered == true {
    sweeps = @run()
    _ = sweeps.remove(1 % sweeps.size)
  } else if @verdict is none {
    sweeps = [90, 180, 270].filter_map(age => @first_sweep(at_ms: now_ms - age))
  }

  // After the faint sweeps or the afterglow come the beam's halo and the beam.
  if @trace() is some(beam) { sweeps.extend([beam, beam]) }
  expect tab.count(css("#display polyline")) == sweeps.size
  for i, drawn in sweeps {
    expect tab.attribute(css("#display polyline:nth-of-type({i + 1})"), "points") == line_of(drawn)
  }
}

fn Model.check_overlay(self, tab: BrowserTab) {
  (some(_), some(drawn)) = (@verdict, @trace()) else {
    expect tab.count(css(".truth")) == 0
    return
  }

  // The outline runs along its top and back along its bottom. At each sample it takes in the real
  // voltage, on the scale that's marked, and nothing from over a point away.
  outline = points_of(tab, ".truth")
  marked = Source { ..@source, probe: @settings.multiplier }
  point = @settings.time_per_division() / 100
  for i in 0..261 {
    ((x, top), (_, bottom)) = (outline[4 * i], outline[outline.size - 1 - 4 * i])
    time = drawn.start + delay_of(@settings) + x * point
    near = marked.signal.extremes_between(time - point, time + point)
    heights = [near.lowest, marked.signal.voltage_at(time), near.highest].map(
      it => marked.height_of(@settings, it).clamp(-848, 848)
    )
    expect x == 4 * i - 40 and heights[0] <= bottom <= heights[1] <= top <= heights[2]
  }
}

fn Model.check_markers(self, tab: BrowserTab) {
  ground = 10 * @settings.position
  level = ground + 100 * @settings.level / @settings.sensitivity()
  expect tab.attribute(css(".marker.ground"), "transform") == "translate(-40 {-ground})"
  expect tab.attribute(css(".marker.level"), "transform")
    == "translate(1000 {-level.clamp(-400, 400)})"
  expect (tab.count(css(".beyond")) == 1) == (level.abs() > 400)

  trigger = -100 * delay_of(@settings) / @settings.time_per_division()
  is_triggered = @trace()?.is_triggered == true
  expect tab.attribute(css(".trigger-place"), "transform") == "translate({max(trigger, -40)} 400)"
  for (sign, is_drawn) in [
    ("#trigger-state.locked", is_triggered),
    (".marker.level circle[cx='{trigger - 1000}']", is_triggered and trigger >= -40),
    (".trigger-place line", trigger >= -40),
    (".trigger-place .pointer", trigger < -40),
  ] {
    expect (tab.count(css(sign)) == 1) == is_drawn
  }

  for (cursor, place) in [(".cursor-a", @cursors.a), (".cursor-b", @cursors.b)] {
    (line, letter) = if @job.quantity == :peak_to_peak {
      ("line[y1='{-place}'][y2='{-place}']", "text[y='{9 - place}']")
    } else {
      ("line[x1='{place}'][x2='{place}']", "text[x='{place}']")
    }

    expect tab.count(css("{cursor} {line}, {cursor} {letter}")) == 2
  }
}

fn Model.check_readouts(self, tab: BrowserTab) {
  Settings { position, coupling, multiplier, slope, mode, .. } = @settings
  (tall, long) = (@settings.sensitivity() * multiplier.factor, @settings.time_per_division())
  (per_volts, per_time) = (marking(volts(tall)), marking(seconds(long)))
  level = volts(@settings.level * multiplier.factor)
  delay = exact_seconds(delay_of(@settings))
  holdoff = if @settings.holdoff_ms == 0 { "Off" } else { "{@settings.holdoff_ms} ms" }
  gap = (@cursors.a - @cursors.b).abs()
  delta = if @job.quantity == :peak_to_peak {
    volts(gap * tall / 100)
  } else {
    seconds(gap * long / 100)
  }

  state = match @trace() {
    none => "Waiting"
    some(drawn) => if drawn.is_triggered {
      "Triggered"
    } else if @verdict is none {
      "Rolling"
    } else {
      "Stopped, not triggered"
    }
  }

  expect tab.texts(css(".readouts span")) == [
    state,
    "Δ {delta}",
    "{slope.label} at {level}",
    "{per_volts}/div {coupling.label}",
    "{per_time}/div",
    "Delay {delay}",
    "Sampling {marking(hertz(25_000_000_000_000 / long))}",
  ]
  expect tab.texts(css(".panel .shown"))
    == [per_volts, divisions(10 * position), per_time, delay, level, holdoff]
  if @job.quantity != :peak_to_peak {
    expect tab.texts(css(".cursor-knobs > .knob .shown"))
      == [@cursors.a, @cursors.b].map(it => seconds(delay_of(@settings) + it * long / 100))
  }

  expect text_of(tab, ".cursor-knobs .slot-cycles .shown")
    == if @job is :tone | :sonar { "{@settings.cycles}" } else { "" }

  sweeping = if @verdict is none { "Run" } else { "Stop" }
  expect text_of(tab, ".panel [aria-pressed=true]")
    == [coupling.label, multiplier.label, sweeping, slope.label, mode.label].join(" | ")
  expect text_of(tab, "#probe-tag") == @source.probe.label
}

fn Model.check_card(self, tab: BrowserTab) {
  given = @verdict else {
    over = if @settings.cycles == 1 { "" } else { " over {@settings.cycles} cycles" }
    expect text_of(tab, ".answer .eyebrow") == "{@job.quantity.label}, by your cursors{over}"
    expect tab.is_enabled("Hand in") == (@judged() is not none)
    if @judged() is some(next) {
      expect text_of(tab, "#reading") == amount(@job.quantity, next.answer)
    }

    return
  }

  expect text_of(tab, ".stamp.grade-{given.grade.name}, #summary")
    == "{given.grade.label} | {given.grade.summary}"
  expect tab.texts(css(".said, .real"))
    == [given.answer, given.truth].map(it => amount(@job.quantity, it))
  expect tab.count(css(".finding")) == given.flaws.size
  for flaw in given.flaws {
    expect tab.count(css(".finding h3"), showing: "{flaw.label}:") == 1
  }

  // A remark either praises the answer or blames the cursors, so it needs a sound trace.
  expect (tab.count(css(".remark")) > 0) == given.flaws.is_empty()
  expect tab.is_visible("Put back my settings") == @has_strayed()
}

fn Model.check(self, tab: BrowserTab) {
  @check_lines(tab)
  @check_overlay(tab)
  @check_markers(tab)
  @check_readouts(tab)
  @check_card(tab)
}

// Takes every kind of step once, in any order.
fn Model.wander(edit self, tab: BrowserTab, edit rng: random.Rng) {
  var steps: List<Step> = copy Step.all
  rng.shuffle(edit steps)
  for step in steps {
    @take_step(tab, step, [-2, -1, 1, 2][rng.below(4)])
    @check(tab)
  }
}

// A run takes seconds, so each job has one fixed seed, and not many generated ones.
test "the page shows each job's own signal, settings and verdict, whatever is done" {
  set_time_limit(120s)
  job = each(Job.all)
  seed = job.number()
  var rng = random.new(seed), model = Model(job, seed)
  tab = start_job(job.title, seed: seed)
  wait(Duration.from_ms(now_ms))
  for _ in 0..2 {
    model.wander(tab, edit rng)

    // None of that touches another job, or is lost by looking at one.
    other = Job.all[(Int(job) + rng.between(1, 9)) % 10]
    open_job(tab, other.title)
    Model(other, seed).check(tab)
    open_job(tab, job.title)
    model.check(tab)
  }
}
