// With seed 7, the ripple is 112 mV and the servo's pulse is 1.68 ms.
import json
import random
import test_tabs { BrowserTab, wait }
import ./helpers {
  damage_logbook, open_job, open_on_logbook, plant_logbook, saved_entries, saved_logbook, start_job,
  text_of,
}
import ./rules/log { Entry }
import ./rules/verdict { Grade }

with test_tabs

const why_not =
  "This isn't the class's signal, because your logbook already has the answer to that one."

// Hands in the job as it stands, and reads what the debrief gives away.
fn reveal_truth(tab: BrowserTab, title: Str) -> Text {
  open_job(tab, title)
  tab.click("Hand in")
  text_of(tab, ".real")
}

test "a reload keeps the class's signal until its answer has been shown" {
  tab = start_job("Ripple")
  tab.reload()
  expect reveal_truth(tab, "Ripple") == "112 mV"

  tab.reload()
  expect reveal_truth(tab, "Ripple") != "112 mV"
  expect reveal_truth(tab, "Servo") == "1.68 ms"
}

test "only a job that lost the class's signal says why, until it's handed in" {
  tab = start_job("Ripple")
  expect not tab.is_visible(why_not)
  tab.click("Hand in")
  tab.reload()
  for (title, is_explained) in [("Ripple", true), ("Servo", false), ("Ripple", true)] {
    open_job(tab, title)
    tab.click("AC")
    expect tab.is_visible(why_not) == is_explained
  }

  for button in ["Hand in", "Try a new signal"] {
    tab.click(button)
    expect not tab.is_visible(why_not)
  }
}

test "next week's seed still gives the class a common start" {
  tab = start_job("Ripple")
  tab.click("Hand in")
  tab.visit("/?seed=19")
  expect reveal_truth(tab, "Ripple") == "119 mV"
}

test "an answer that an earlier page saved counts, but only if the address has a seed" {
  (address, is_explained) = each(("/?seed=7", true), ("/", false), ("/?seed=seven", false))
  tab = open_on_logbook(
    `[{"job":"supply","answer":35000000,"truth":112000,"grade":"misled","misled_by":[]}]`,
    address: address,
  )
  open_job(tab, "Ripple")
  expect tab.is_visible(why_not) == is_explained
}

test "an answer that was shown still counts beside a damaged entry" {
  tab = start_job("Ripple")
  for title in ["Ripple", "Servo"] { _ = reveal_truth(tab, title) }
  damage_logbook(tab, "servo", "nonsense")
  tab.reload()
  expect reveal_truth(tab, "Ripple") != "112 mV"
}

test "a tab that's already open keeps its signal" {
  (first, second) = (start_job("Ripple"), start_job("Servo"))
  first.click("Hand in")
  open_job(second, "Ripple")
  expect not second.is_visible(why_not) and reveal_truth(second, "Ripple") == "112 mV"
}

// Sonar's signals are all within 1% of 25.5 kHz or of 51 kHz.
fn band_of(shown: Str) -> Int {
  kilohertz = shown.strip_suffix(" kHz")?.to_float() else panic("it isn't in kilohertz")
  [1, 2].first_where(band => kilohertz.is_near(25.5 * F64(band), 0.255 * F64(band)))
    else panic("it's in neither band")
}

test "each new signal on Sonar is in the other band from the answer that was just shown" {
  tab = start_job("Sonar")
  expect reveal_truth(tab, "Sonar") == "25.4 kHz"
  for band in [2, 1, 2, 1, 2, 1, 2, 1] {
    wait(1s)
    tab.click("Try a new signal")
    wait(1s)
    expect band_of(reveal_truth(tab, "Sonar")) == band
  }
}

test "a reload replaces the class's Sonar with one from the other band" {
  tab = start_job("Sonar")
  expect reveal_truth(tab, "Sonar") == "25.4 kHz"
  first_answer = saved_logbook(tab)
  for _ in 0..8 {
    plant_logbook(tab, first_answer)
    tab.reload()
    expect band_of(reveal_truth(tab, "Sonar")) == 2
  }

  plant_logbook(tab, none)
  tab.reload()
  expect (reveal_truth(tab, "Sonar"), reveal_truth(tab, "Test tone")) == ("25.4 kHz", "861 Hz")
}

fn truth_of(job: Job, seed: Int) -> Int { job.quantity.truth(job.source(seed).signal) }

// Answers of any grade, in any order. Only those for the `told` jobs are to this seed's signals.
fn draw_log(told: [Job], seed: Int, edit rng: random.Rng) -> List<Entry> {
  var entries = List<Entry>()
  for own in Job.all {
    (answer, other) = (truth_of(own, seed), Job.all[(Int(own) + rng.between(1, 9)) % 10])
    var logged: List<(Job, Int)> = [(own, answer - 1), (own, answer + 1), (other, answer)]
    if told.has(own) { logged.push((own, answer)) }
    for (job, truth) in logged {
      entries.push(Entry { job, answer, truth, grade: Grade.all[rng.below(4)], misled_by: [] })
    }
  }

  rng.shuffle(edit entries)
  entries
}

// A run takes a second or two, so the seeds are fixed.
test "whatever is logged, a job has the seed's signal exactly when its answer hasn't been shown" {
  set_time_limit(120s)
  seed = each(0..10)
  var rng = random.new(seed), told: List<Job> = copy Job.all
  rng.shuffle(edit told)
  told.truncate(seed + 1)

  tab = open_on_logbook(json.encode(draw_log(told, seed, edit rng)), address: "/?seed={seed}")
  for job in Job.all {
    open_job(tab, job.title)
    is_explained = tab.is_visible(why_not)
    tab.click("Hand in")
    latest = saved_entries(tab).last() else panic("an answer was handed in")
    expect latest.job == job and (latest.truth != truth_of(job, seed)) == told.has(job)
    expect is_explained == told.has(job)
  }
}
