// The state of the bench. No trace is stored, so the screen can't fall behind the knobs.
import router
import ./rules/attempt { Attempt }
import ./rules/jobs { Job }
import ./rules/measure { Cursor }
import ./rules/remedies { next_remedy }
import ./rules/settings { Adjustment }
import ./rules/trace { arming_time, sweep }

// An address such as "?seed=7" gives everyone who opens it the same signals.
var first_seed = router.query("seed")?.to_int() else new_seed()

// Each job keeps its own signal and settings while another is on the bench.
var attempts = Job.all.map(it => Attempt(it, @first_seed))

pub var job = Job.tone
pub live source = @attempts[Int(@job)].source
pub live settings = @attempts[Int(@job)].settings
pub live cursors = @attempts[Int(@job)].cursors
pub live wants_hints = @attempts[Int(@job)].wants_hints
pub live hint = if @wants_hints { next_remedy(@source, @settings, @job.quantity) } else { none }

pub var is_running = not Window.matches_media("(prefers-reduced-motion: reduce)")
var elapsed_ms = 0

pub live trace = sweep(@source, @settings, arming_time(@source.signal, @elapsed_ms))
pub live is_blank = @trace is none
pub live is_triggered = @trace?.is_triggered else false

// The last few sweeps linger on the phosphor, though they only show when the trace is moving.
pub live afterglow = if @is_triggered {
  []
} else {
  [90, 180, 270].filter_map(
    age => sweep(@source, @settings, arming_time(@source.signal, @elapsed_ms - age))
  )
}

fn new_seed() -> Int { Random.below(1_000_000_000) }

pub fn open(chosen: Job) { @job = chosen }

pub fn set_hints(are_wanted: Bool) { @attempts[Int(@job)].wants_hints = are_wanted }

pub fn adjust(adjustment: Adjustment) { @attempts[Int(@job)].adjust(adjustment) }

pub fn move_cursor(cursor: Cursor, to: Int) { @attempts[Int(@job)].move_cursor(cursor, to) }

// Stop only stops the clock. The knobs go on redrawing that moment of the signal.
pub fn set_running(should_run: Bool) { @is_running = should_run }

task keep_time {
  run while @is_running

  var last_frame = await Window.next_frame()
  loop {
    now = await Window.next_frame()

    // A hidden tab gets no frames, so a long gap counts as a short one.
    @elapsed_ms += (now - last_frame).round().to_int_clamped(0, 100)
    last_frame = now
  }
}
