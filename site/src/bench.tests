// With seed 7, the ripple is 112 mV and the servo's pulse is 1.68 ms.
import test_tabs { BrowserTab, css }
import ./helpers { open_job, start_job, text_of }

with test_tabs

const why_not =
  "This isn't the class's signal, because your logbook already has the answer to that one."

// Hands in the job as it stands, and reads what the debrief gives away.
fn reveal_truth(tab: BrowserTab, title: Str) -> Text {
  open_job(tab, title)
  tab.click("Hand in")
  text_of(tab, ".real")
}

test "a reload keeps the class's signal until its answer has been shown" {
  tab = start_job("Ripple")
  tab.reload()
  expect reveal_truth(tab, "Ripple") == "112 mV"

  tab.reload()
  expect reveal_truth(tab, "Ripple") != "112 mV"
  expect reveal_truth(tab, "Servo") == "1.68 ms"
}

test "only a job that lost the class's signal says why, until it's handed in" {
  tab = start_job("Ripple")
  expect not tab.is_visible(why_not)
  tab.click("Hand in")
  tab.reload()
  for (title, is_explained) in [("Ripple", true), ("Servo", false), ("Ripple", true)] {
    open_job(tab, title)
    tab.click("AC")
    expect tab.is_visible(why_not) == is_explained
  }

  for button in ["Hand in", "Try a new signal"] {
    tab.click(button)
    expect not tab.is_visible(why_not)
  }
}

test "next week's seed still gives the class a common start" {
  tab = start_job("Ripple")
  tab.click("Hand in")
  tab.visit("/?seed=19")
  expect reveal_truth(tab, "Ripple") == "119 mV"
}
