// One go at a job, with one hidden signal.
import ./controls { Control, turned }
import ./jobs { Job }
import ./log { Entry }
import ./measure { Cursor, Cursors, is_close, rounded }
import ./run { bright_sweep }
import ./settings { Settings }
import ./shapes { has_true_width }
import ./trace { Source, can_trigger }
import ./verdict { Verdict, is_right, judge, true_value }

pub type Attempt {
  pub readonly job: Job,
  pub readonly source: Source,
  pub readonly settings: Settings,
  pub readonly cursors: Cursors,
  pub readonly verdict: Verdict? = none,
  // What the scope's clock said when the answer was handed in.
  pub readonly judged_at_ms: Int = 0,
  pub readonly replaces_class_signal: Bool = false,
  pub wants_hints: Bool,
}
  claim @source.probe == @job.probe
  // A width is judged against that of a real pulse.
  claim if @job.quantity == :width { has_true_width(@source.signal) }
  // Whatever is done afterward, a verdict is about this signal and what this job asks for.
  claim if @verdict is some(given) {
    given.trace.source == @source and given.quantity == @job.quantity
  }

pub fn Attempt.new(job: Job, seed: Int) -> Attempt {
  claim result.job == job and result.verdict is none

  cursors = if job.quantity.is_voltage {
    Cursors { a: 350, b: -350 }
  } else {
    Cursors { a: 250, b: 750 }
  }

  Attempt {
    job,
    source: job.source(seed),
    settings: job.first_settings(),
    cursors,
    wants_hints: job.number() == 1,
  }
}

// The attempt that a job has when the page opens. A class shares the seed in its address.
pub fn Attempt.first(job: Job, class_seed: Int?, random_seed: Int, entries: [Entry]) -> Attempt {
  claim result.job == job and result.verdict is none
  claim result.replaces_class_signal == (class_seed is some(seed) and was_told(entries, job, seed))
  claim if not result.replaces_class_signal {
    result.source == job.source(class_seed else random_seed)
  }

  // Nobody is asked again for the class's answer once they've been told it, even by chance.
  claim if class_seed is some(seed) and was_told(entries, job, seed) {
    refuses(result, true_value(job.quantity, job.source(seed).signal))
  }

  shared = Attempt(job, class_seed else return Attempt(job, random_seed))
  if not entries.any(entry => entry.job == job and entry.truth == shared.truth()) { return shared }

  Attempt { ..shared.next(random_seed), replaces_class_signal: true }
}

// The attempt that follows this one, once its debrief has given the answer away.
pub fn Attempt.next(self, random_seed: Int) -> Attempt {
  claim result.job == @job and result.verdict is none and result.wants_hints == @wants_hints
  claim refuses(result, true_value(@job.quantity, @source.signal))

  told = @truth()
  var seed = random_seed
  loop {
    fresh = Attempt(@job, seed)
    if not is_close(told, fresh.truth()) and not is_close(rounded(told), fresh.truth()) {
      return Attempt { ..fresh, wants_hints: @wants_hints }
    }

    seed += 1
  }
}

// This answer would be wrong, both exactly and as a debrief prints it.
spec fn refuses(attempt: Attempt, told: Int) -> Bool {
  truth = true_value(attempt.job.quantity, attempt.source.signal)
  not is_right(told, truth) and not is_right(rounded(told), truth)
}

spec fn was_told(entries: [Entry], job: Job, seed: Int) -> Bool {
  any entry in entries {
    entry.job == job and entry.truth == true_value(job.quantity, job.source(seed).signal)
  }
}

fn Attempt.truth(self) -> Int { @job.quantity.truth(@source.signal) }

pub fn Attempt.turn(edit self, control: Control, to: Int) {
  claim identical(self, Attempt { ..old self, settings: @settings })

  @settings = turned(@settings, control, to)
}

pub fn Attempt.move_cursor(edit self, cursor: Cursor, to: Int) {
  claim identical(self, Attempt { ..old self, cursors: @cursors })

  (first, last) = @job.quantity.reach()
  match cursor {
    :a => @cursors.a = to.clamp(first, last)
    :b => @cursors.b = to.clamp(first, last)
  }
}

// Judges the cursors on the sweep that's bright at this time. Returns false if nothing was judged.
pub fn Attempt.hand_in(edit self, elapsed_ms: Int) -> Bool {
  // The debrief gives the signal away, so the first answer is the only one.
  claim if old @verdict is not none { not result }

  // Until then, an answer is accepted whenever there's a trace and the cursors are apart.
  claim if old @verdict is none {
    result
      == ((@settings.mode == :auto or can_trigger(@source, @settings)) and @cursors.a != @cursors.b)
  }

  claim identical(self, Attempt { ..old self, verdict: @verdict, judged_at_ms: @judged_at_ms })
  claim if not result { identical(self, old self) }
  claim if result {
    @verdict is some(given)
      and given.trace.source == @source
      and given.trace.settings == @settings
      and @judged_at_ms == elapsed_ms
      and bright_sweep(@source, @settings, elapsed_ms) == some(given.trace)
      and given.cursors == @cursors
      and given.quantity == @job.quantity
  }

  if @verdict is not none { return false }
  trace = bright_sweep(@source, @settings, elapsed_ms) else return false
  given = judge(trace, @job.quantity, @cursors) else return false
  @verdict = given
  @judged_at_ms = elapsed_ms
  true
}

// Whether a setting or a cursor has been moved since the answer was handed in.
pub fn Attempt.has_strayed(self) -> Bool {
  @verdict is some(given) and (given.trace.settings != @settings or given.cursors != @cursors)
}

pub fn Attempt.put_back(edit self) {
  claim identical(self, Attempt { ..old self, settings: @settings, cursors: @cursors })
  claim if @verdict is some(judged) {
    @settings == judged.trace.settings and @cursors == judged.cursors
  }

  given = @verdict else return
  @settings = given.trace.settings
  @cursors = given.cursors
}
