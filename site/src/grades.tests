// Every job is handed in through the page, right and wrong, from sound and from spoiled traces.
import test_tabs { css }
import ./helpers { drawn_heights, hand_in, set, start_job, text_of }
import ./rules/controls { Control, setting_of }
import ./rules/jobs { Job }
import ./rules/reading { careful_cursors, search_from }
import ./rules/remedies { sound_trace }
import ./rules/settings { Settings }

with test_tabs

type Condition = sound | clipped | undersampled

table grade_for(condition: Condition, is_right: Bool) -> (Str, Str) {
  :sound | true  => ("Trusted", "The right number, from a trace that you can believe.")
  :sound | false => ("Misread", "The trace was sound, but the cursors were off.")
  _      | true  => ("Flagged", "The number is right, but this trace can't prove it.")
  _      | false => ("Misled", "The number is wrong, and the trace couldn't be trusted.")
}

// The flaw that's named, and the control that's blamed.
table blame_for(condition: Condition) -> (Str, Str)? {
  :sound        => none
  :clipped      => ("Clipped", "Position")
  :undersampled => ("Undersampled", "Time/div")
}

// Probe comes first, since it relabels the voltages.
fn as_shown(chosen: Settings) -> List<(Str, Text)> {
  controls = Control.all.sorted_by(it => it != :multiplier).filter(it => it != :cycles)
  controls.map(it => (it.label, setting_of(it, chosen)))
}

test "the debrief, the logbook and the tabs only trust a right number from a sound trace" {
  set_time_limit(120s)
  (job, condition, is_right) = (each(Job.all), each(Condition.all), each(true, false))
  sound = sound_trace(job, 7)
  tab = start_job(job.title)
  for (control, shown) in as_shown(sound.settings) { set(tab, control, shown) }
  careful = careful_cursors(drawn_heights(tab), job.quantity, from: search_from(sound))

  var chosen = copy sound.settings, gap = careful.gap()
  if condition == :clipped { chosen.position = 40 }
  if condition == :undersampled {
    while 10 * chosen.sample_interval() <= sound.source.signal.detail { chosen.time_step += 1 }
    if not job.quantity.is_voltage {
      gap = (sound.settings.time_across(gap) * 200 / chosen.time_per_division() + 1) / 2
    }
  }

  for (control, shown) in as_shown(chosen) { set(tab, control, shown) }
  b = if job.quantity.is_voltage { 400 } else { max(gap, 750) }
  hand_in(tab, b - (if is_right { gap } else { gap * 8 / 10 }), b)

  (grade, summary) = grade_for(condition, is_right)
  expect text_of(tab, ".stamp, #summary") == "{grade} | {summary}"
  if blame_for(condition) is some((flaw, control)) {
    expect tab.texts(css(".finding h3")) is [only] and only.starts_with("{flaw}: {control} at ")
    expect text_of(tab, ".lit .name") == control and tab.count(css(".remark")) == 0
  } else {
    expect tab.count(css(".finding, .lit")) == 0 and tab.count(css(".remark")) == 1
    expect text_of(tab, ".remark").starts_with("Your cursors were") != is_right
  }

  done = if grade == "Trusted" { 1 } else { 0 }
  expect tab.count(css(".job-number.done")) == done
  tab.click("Logbook")
  expect text_of(tab, "#tally") == "{done} of 10 jobs trusted, {done} at the first try."
  expect text_of(tab, "tbody strong") == grade
    and tab.count(css("tbody tr"), showing: job.title) == 1
}
