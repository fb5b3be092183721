import json
import test_tabs { BrowserTab, css, open_tab }
import ./helpers {
  damage_logbook, hand_in, open_job, open_on_logbook, plant_logbook, saved_entries, set, set_all,
  start_job, text_of,
}

with test_tabs

test "the logbook starts empty" {
  tab = open_tab("/")
  tab.click("Logbook")
  expect text_of(tab, "#tally") == "0 of 10 jobs trusted, 0 at the first try."
  expect tab.is_visible("Each answer that you hand in will be noted here.")
}

test "answers from two tabs outlast a reload, and only a trusted one finishes its job" {
  set_time_limit(120s)
  (first, second) = (start_job("Test tone"), start_job("Test tone"))
  hand_in(first, 250, 480)
  expect first.count(css(".job-number.done")) == 0
  set(second, "Level", "0 V")
  hand_in(second, 250, 490)

  first.reload()
  expect first.count(css(".job-number.done")) == 1
  expect text_of(first, "#job-card h2") == "Guitar pedal"
  first.click("Logbook")
  expect text_of(first, "#tally") == "1 of 10 jobs trusted, 0 at the first try."
  expect first.texts(css("tbody tr", showing: "Test tone"))
    == ["2 Test tone 833 Hz 861 Hz Trusted", "1 Test tone 870 Hz 861 Hz Flagged Level at 3.20 V"]
}

test "a log that can't be read is started again" {
  tab = open_on_logbook("[7]")
  tab.click("Hand in")
  tab.click("Logbook")
  expect tab.count(css("tbody tr"), showing: "Test tone") == 1
}

test "the browser keeps the text that an answer replaces, by whether it was a list" {
  (saved, unread, replaced) = each(("oops", some("oops"), none), ("[7]", none, some("[7]")))
  tab = open_on_logbook(saved, address: "/?seed=7")
  tab.click("Hand in")
  expect tab.stored(:local, "logbook.unread") == unread
  expect tab.stored(:local, "logbook.replaced") == replaced
}

fn answer_jobs(tab: BrowserTab, titles: [Str]) {
  for title in titles {
    open_job(tab, title)
    tab.click("Hand in")
  }
}

// Any notice, and then each row's number and job, with the newest first.
fn logbook_after_reload(tab: BrowserTab) -> Text {
  tab.reload()
  tab.click("Logbook")
  shown = text_of(tab, "#unread, tbody tr:has(strong) > :nth-child(-n+2)")
  tab.click("Close")
  shown
}

test "a damaged entry is counted, and the others are kept" {
  tab = start_job("Ripple")
  answer_jobs(tab, ["Ripple", "Servo", "Sonar"])
  damage_logbook(tab, "servo", "nonsense")
  expect logbook_after_reload(tab) == "1 saved entry couldn't be read. | 2 | Sonar | 1 | Ripple"

  answer_jobs(tab, ["Test tone"])
  expect logbook_after_reload(tab) == "3 | Test tone | 2 | Sonar | 1 | Ripple"
}

test "a saved logbook that isn't a list is reported, and started again" {
  tab = start_job("Ripple")
  plant_logbook(tab, each("oops", "", "null", "7", `"[]"`, `{}`, `[{"job":"tone"`))
  expect logbook_after_reload(tab)
    == "The saved logbook couldn't be read, so this one starts empty."

  answer_jobs(tab, ["Sonar"])
  expect logbook_after_reload(tab) == "1 | Sonar"
}

test "two tabs that open on a damaged logbook both add to what was kept" {
  first = start_job("Ripple")
  answer_jobs(first, ["Ripple"])
  damage_logbook(first, `[{`, `[7,{`)
  second = start_job("Servo")
  answer_jobs(second, ["Servo"])
  answer_jobs(first, ["Sonar"])
  expect logbook_after_reload(second) == "3 | Sonar | 2 | Servo | 1 | Ripple"
}

table Damage       | text: Str {
  null             | "null"
  number           | "1e999"
  half_a_character | `"],[\ud800"`
  list             | `[{"job":"tone","answer":1,"truth":1,"grade":"trusted","misled_by":[]}]`
  missing_field    | `{"job":"tone","answer":1,"grade":"trusted","misled_by":[]}`
  repeated_field   | `{"job":"tone","job":"pedal"}`
  unknown_job      | `{"job":"drum","answer":1,"truth":1,"grade":"trusted","misled_by":[]}`
  unknown_grade    | `{"job":"tone","answer":1,"truth":1,"grade":"good","misled_by":[]}`
  out_of_range     | `{"job":"tone","answer":-1,"truth":1,"grade":"trusted","misled_by":[]}`
  wrong_type       | `{"job":"tone","answer":1,"truth":1,"grade":"trusted","misled_by":[7]}`
}

test "a list whose only entry is damaged is still a list" {
  tab = open_tab("/")
  plant_logbook(tab, "[{each(Damage.all).text}]")
  expect logbook_after_reload(tab) == "1 saved entry couldn't be read."
}

type Saved = whole(Entry) | damaged(Damage)

test "whatever else is in the list, each readable answer is kept and counted" (items: List<Saved>) {
  set_time_limit(120s)
  var kept = List<Entry>(), texts = List<Text>()
  for item in items {
    match item {
      :whole(entry) => {
        kept.push(entry)
        texts.push(json.encode(entry))
      }
      :damaged(damage) => texts.push(damage.text)
    }
  }

  tab = open_on_logbook("[{texts.join(",")}]")
  (done, at_first) = (log.count_done(kept), log.count_done_first_time(kept))
  expect tab.count(css(".job-number.done")) == done
  tab.click("Logbook")
  expect text_of(tab, "#tally") == "{done} of 10 jobs trusted, {at_first} at the first try."
  expect text_of(tab, "#unread") == match items.size - kept.size {
    0 => ""
    1 => "1 saved entry couldn't be read."
    else => "{items.size - kept.size} saved entries couldn't be read."
  }

  tab.click("Close")
  answer_jobs(tab, ["Sonar"])
  after = saved_entries(tab)
  expect after[..after.size - 1] == kept and after.last()?.job == :sonar
}

// With seed 7, these settings and cursors are trusted.
table settings_for(job: Job) -> List<(Str, Str)> {
  :tone   => [("Level", "200 mV")]
  :pedal  => [("Volts/div", "1 V")]
  :motor  => [("Probe", "×10"), ("Level", "5.00 V")]
  :sonar  => [("Time/div", "10 µs")]
  :servo  => [("Slope", "Rising")]
  :supply => [("Coupling", "AC"), ("Volts/div", "20 mV")]
  :reset  => [("Mode", "Normal"), ("Slope", "Falling"), ("Level", "2.00 V"), ("Time/div", "500 ns")]
  :relay  => [("Mode", "Normal"), ("Probe", "×100"), ("Volts/div", "50 V"), ("Time/div", "5 µs")]
  :remote => [("Holdoff", "20 ms")]
  :reply  => [("Delay", "800 µs")]
}

table cursors_for(job: Job) -> (Int, Int) {
  :tone   => (520, 750)
  :pedal  => (260, -210)
  :motor  => (210, 0)
  :sonar  => (360, 750)
  :servo  => (0, 340)
  :supply => (260, -300)
  :reset  => (0, 760)
  :relay  => (360, -260)
  :remote => (0, 340)
  :reply  => (200, 350)
}

test "all ten jobs can be finished in turn" {
  set_time_limit(120s)
  tab = start_job("Test tone")
  for job in Job.all {
    set_all(tab, settings_for(job))
    expect tab.count(css(".finished")) == 0
    (a, b) = cursors_for(job)
    hand_in(tab, a, b)
    expect text_of(tab, ".stamp") == "Trusted"
    tab.click("Next job")
  }

  expect text_of(tab, ".finished")
    == "The bench is clear: 10 of 10 jobs trusted, 10 at the first try."
}

test "the largest voltage that a saved log can hold is shown" {
  (answer, shown) = each(("1000000000000", "1.00 MV"), ("20000000000000", "20.0 MV"))
  tab = open_on_logbook(
    `[{"job":"pedal","answer":` + answer + `,"truth":5,"grade":"misled","misled_by":[]}]`
  )
  tab.click("Logbook")
  expect text_of(tab, "tbody tr") == "1 Guitar pedal {shown} 5.00 µV Misled"
}

test "a logbook from when there were eight jobs keeps them all, and the page opens on Remote" {
  entries = ["tone", "pedal", "motor", "sonar", "servo", "supply", "reset", "relay"].map(
    name => `{"job":"` + name + `","answer":1000,"truth":1001,"grade":"trusted","misled_by":[]}`
  )
  tab = open_on_logbook("[{entries.join(",")}]")
  expect text_of(tab, "#job-card h2") == "Remote" and tab.count(css(".finished")) == 0
  tab.click("Logbook")
  expect text_of(tab, "#unread, #tally") == "8 of 10 jobs trusted, 8 at the first try."
  expect tab.count(css("tbody strong")) == 8
}
