// One go at a job, with one hidden signal.
import ./jobs { Job }
import ./measure { Cursor, Cursors }
import ./settings { Adjustment, Settings }
import ./trace { Source }

pub type Attempt {
  pub readonly job: Job,
  pub readonly source: Source,
  pub readonly settings: Settings,
  pub readonly cursors: Cursors,
  pub wants_hints: Bool,
}

pub fn Attempt.new(job: Job, seed: Int) -> Attempt {
  cursors = if job.quantity.is_voltage {
    Cursors { a: 350, b: -350 }
  } else {
    Cursors { a: 250, b: 750 }
  }

  Attempt {
    job,
    source: job.source(seed),
    settings: job.first_settings(),
    cursors,
    wants_hints: job.number() == 1,
  }
}

pub fn Attempt.adjust(edit self, adjustment: Adjustment) { @settings.apply(adjustment) }

pub fn Attempt.move_cursor(edit self, cursor: Cursor, to: Int) {
  (first, last) = @job.quantity.reach()
  match cursor {
    :a => @cursors.a = to.clamp(first, last)
    :b => @cursors.b = to.clamp(first, last)
  }
}
