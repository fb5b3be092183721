// The state of the bench. No trace is stored, so the screen can't fall behind the knobs.
import router
import ./findings { findings_of }
import ./progress
import ./rules/attempt { Attempt }
import ./rules/controls { Control }
import ./rules/jobs { Job }
import ./rules/log
import ./rules/measure { Cursor }
import ./rules/remedies { next_remedy }
import ./rules/run { bright_sweep, sweeps_of }
import ./rules/trace { arming_time, sweep }

// An address such as "?seed=7" gives everyone who opens it the same signals.
var class_seed = router.query("seed")?.to_int()

// Each job keeps its own signal and settings while another is on the bench.
var attempts = Job.all.map(it => Attempt.first(it, @class_seed, new_seed(), progress.entries))

pub var job = log.first_undone(progress.entries) else Job.tone
live attempt = @attempts[Int(@job)]

pub live source = @attempt.source
pub live settings = @attempt.settings
pub live cursors = @attempt.cursors
pub live verdict = @attempt.verdict
pub live has_strayed = @attempt.has_strayed()
pub live replaces_class_signal = @attempt.replaces_class_signal
pub live wants_hints = @attempt.wants_hints
pub live hint = if @wants_hints { next_remedy(@source, @settings, @job.quantity) } else { none }

// The controls to light up are those that misled, or before an answer, the one that the hint names.
pub live lit_controls: List<Control> = if @verdict is some(given) {
  findings_of(given).map(finding => finding.remedy.control)
} else if @hint is some(remedy) {
  [remedy.control]
} else {
  []
}

var is_stopped = Window.matches_media("(prefers-reduced-motion: reduce)")
var elapsed_ms = 0

// The debrief stays at the moment when the answer was handed in.
pub live is_running = not @is_stopped and @verdict is none
live shown_ms = if @verdict is none { @elapsed_ms } else { @attempt.judged_at_ms }

pub live trace = bright_sweep(@source, @settings, @shown_ms)
pub live is_blank = @trace is none
pub live is_triggered = @trace?.is_triggered else false

// An unsteady trace has the rest of its run faint behind it.
live run = sweeps_of(@source, @settings)
live bright_start = @trace?.start

pub live faint_sweeps = if @is_triggered {
  @run.filter(it => it.start != @bright_start)
} else {
  []
}

// The last few sweeps linger on the phosphor, though they only show when the trace is moving.
pub live afterglow = if @is_triggered or not @is_running {
  []
} else {
  [90, 180, 270].filter_map(
    age => sweep(@source, @settings, arming_time(@source.signal, @elapsed_ms - age))
  )
}

fn new_seed() -> Int { Random.below(1_000_000_000) }

pub fn open(chosen: Job) { @job = chosen }

// Changes the attempt that's on the bench, and no other.
fn change<T>(step: fn(edit Attempt) -> T) -> T { step(edit @attempts[Int(@job)]) }

pub fn hand_in() {
  now_ms = @shown_ms
  if change(it => it.hand_in(now_ms)) and @verdict is some(given) {
    progress.record(@job, given)
    focus_card()
  }
}

pub fn put_back() {
  change(it => it.put_back())
  focus_card()
}

pub fn try_again() {
  seed = new_seed()
  change(it => it = it.next(seed))
  focus_card()
}

pub fn open_next() {
  @job = Job.all[@job.number() % Job.all.size]
  focus_card()
}

// The button that was pressed goes when the card changes, so the focus starts again from its top.
fn focus_card() { Window.focus("job-card") }

pub fn set_hints(are_wanted: Bool) { change(it => it.wants_hints = are_wanted) }

pub fn turn(control: Control, to: Int) { change(it => it.turn(control, to)) }

pub fn move_cursor(cursor: Cursor, to: Int) { change(it => it.move_cursor(cursor, to)) }

// Stop only stops the clock. The knobs go on redrawing that moment of the signal.
pub fn set_running(should_run: Bool) { @is_stopped = not should_run }

task keep_time {
  run while @is_running

  var last_frame = await Window.next_frame()
  loop {
    now = await Window.next_frame()

    // A hidden tab gets no frames, so a long gap counts as a short one.
    @elapsed_ms += (now - last_frame).round().to_int_clamped(0, 100)
    last_frame = now
  }
}
