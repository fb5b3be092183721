// The page fits its window, from a laptop's down to an upright phone's.
import test_tabs { BrowserTab, css, open_tab, wait }
import ./helpers { dial, open_job, set_all }
import ./rules/jobs { Job }

with test_tabs

fn expect_to_fit(tab: BrowserTab) {
  expect tab.bounding_box(css(".page")).height <= 800.0
  expect not ["html", "[role=tablist]"].any(it => tab.overflows_horizontally(css(it)))
}

test "every job and its debrief fit 1280 by 800, as does a burst with three flaws" {
  set_time_limit(120s)
  tab = open_tab("/?seed=7")
  tab.resize(1280, 800)
  tab.set_frame_rate(4)
  for job in Job.all {
    open_job(tab, job.title)
    if job != :tone { tab.click("Show hints") }
    if job == :reply {
      set_all(tab, [("Time/div", "10 ms"), ("Position", "4.00 div")])
    }

    expect_to_fit(tab)
    tab.click("Hand in")
    expect_to_fit(tab)
  }

  expect tab.count(css(".finding")) == 3
}

test "a debrief that blames Cycles among three flaws fits 1280 by 800" {
  set_time_limit(120s)
  tab = open_tab("/?seed=7")
  tab.resize(1280, 800)
  tab.set_frame_rate(4)
  set_all(tab, [
    ("Level", "0 V"), ("Volts/div", "5 V"), ("Position", "4.00 div"), ("Time/div", "2 ms"),
    ("Cycles", "20"),
  ])
  expect_to_fit(tab)
  tab.click("Hand in")
  expect tab.count(css(".finding")) == 3 and tab.is_visible("Cycles at 20")
  expect_to_fit(tab)
}

test "the manual fits 1280 by 800" {
  tab = open_tab("/")
  tab.resize(1280, 800)
  tab.click("Manual")
  wait(1s)
  (text, frame) = (tab.bounding_box(css(".manual")), tab.bounding_box(css("dialog")))
  expect text.y + text.height <= frame.y + frame.height <= 800.0
}

test "the page fits a narrow window, where the screen stays in sight of the last knob" {
  tab = open_tab("/")
  tab.resize(each(340, 390, 760), 800)
  tab.click("Hand in")
  tab.click("Normal")
  expect not tab.overflows_horizontally(css("html"))
  screen = tab.bounding_box(css(".screen"))
  expect screen.y >= 0.0 and not screen.overlaps(tab.bounding_box(dial("Level")))
}

test "Cycles is beside the cursors' knobs at any width, and the probe's tag can still be read" {
  set_time_limit(120s)
  tab = open_tab("/")
  for width in [340, 360, 390, 720, 840, 1080, 1280, 1500] {
    tab.resize(width, 800)
    expect not tab.overflows_horizontally(css("html"))
    expect tab.bounding_box(dial("Cycles")).y == tab.bounding_box(dial("Cursor A")).y
    expect tab.bounding_box(css(".lead")).width >= 70.0
  }
}
