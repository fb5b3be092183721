import test_tabs { BrowserTab, css, open_blank_tab, open_tab, role, wait }
import ./helpers { dial, open_job, set, set_all, text_of }
import ./rules/jobs { Job }

with test_tabs

test "the manual opens and closes, and a control's name explains it" {
  tab = open_tab("/")
  tab.click("Manual")
  expect tab.count(css(".manual dt")) == 13
  tab.press("escape")
  expect tab.count(role(:dialog)) == 0

  tab.hover(css(".slot-level .name"))
  wait(1s)
  expect tab.has_text(role(:tooltip), "The voltage at which each sweep starts.")
}

test "the page fits a narrow window, where the screen stays in sight of the last knob" {
  tab = open_tab("/")
  tab.resize(each(340, 390, 760), 800)
  tab.click("Hand in")
  tab.click("Normal")
  expect not tab.overflows_horizontally(css("html"))
  screen = tab.bounding_box(css(".screen"))
  expect screen.y >= 0.0 and not screen.overlaps(tab.bounding_box(dial("Level")))
}

test "someone who asks for less motion starts with the sweep stopped" {
  tab = open_blank_tab()
  tab.set_reduced_motion(true)
  tab.visit("/")
  expect text_of(tab, "#trigger-state") == "Stopped, not triggered"
}

test "nothing panics under random use" {
  set_time_limit(120s)
  tab = open_tab("/")
  tab.set_frame_rate(4)
  tab.run_random_steps(80)
}

test "on a phone, handing in from beside the knobs brings the verdict into sight" {
  tab = open_tab("/")
  tab.resize(390, 800)
  tab.click("Falling")
  tab.click("Hand in")
  wait(1s)
  expect 0.0 <= tab.bounding_box(css("#summary")).y <= 700.0
}

test "in a narrow window, a knob that's tabbed back to isn't hidden behind the screen" {
  tab = open_tab("/")
  tab.resize(600, 800)
  tab.focus("Normal")
  while not tab.is_focused(dial("Time/div")) { tab.press("shift+tab") }
  expect not tab.bounding_box(css(".screen")).overlaps(tab.bounding_box(dial("Time/div")))
}

test "each of the scope's controls is in sight when it's tabbed to, from either side" {
  set_time_limit(120s)
  (width, height) = each((340, 600), (600, 800), (700, 720), (900, 600))
  tab = open_tab("/")
  tab.resize(width, height)

  // A count can make the bar that holds the answer a line taller.
  set(tab, "Cycles", each("1", "20"))
  tab.focus("Hand in")

  // The scope has nine knobs and eleven keys.
  for key in List.filled(20, "tab") + List.filled(19, "shift+tab") {
    tab.press(key)
    focused = tab.bounding_box(css(".scope :focus"))
    expect 0.0 <= focused.y and focused.y + focused.height <= F64(height)
    expect not tab.bounding_boxes(css(".screen, .answer")).any(cover => cover.overlaps(focused))
  }

  expect tab.is_focused(dial("Volts/div"))
}

test "the manual says that Stop isn't the same as triggering" {
  tab = open_tab("/")
  tab.click("Manual")
  expect tab.has_text(
    css(".manual"),
    "Stop freezes the picture, but that isn't the same as triggering it.",
  )
}

test "the manual gives the limits for an answer and for a trace's height" {
  tab = open_tab("/")
  tab.click("Manual")
  expect tab.has_text(css(".manual"), "it's within 5% of the truth")
  expect tab.has_text(css(".manual"), "the trace's height is within 3% of the truth")
}

// A tooltip hangs on a control's name, which the keyboard can't reach.
test "whatever a tooltip says is in the manual too" {
  tab = open_tab("/")
  tips = tab.texts(css("[data-tip]"))
    .filter_map(name => tab.attribute(css("[data-tip]", text: name), "data-tip"))
  tab.click("Manual")
  expect tips.size == 14
  expect tips.filter(tip => not tab.has_text(css(".manual"), tip)) == []
}

fn expect_to_fit(tab: BrowserTab) {
  expect tab.bounding_box(css(".page")).height <= 800.0
  expect not ["html", "[role=tablist]"].any(it => tab.overflows_horizontally(css(it)))
}

test "every job and its debrief fit 1280 by 800, as does a burst with three flaws" {
  set_time_limit(120s)
  tab = open_tab("/?seed=7")
  tab.resize(1280, 800)
  tab.set_frame_rate(4)
  for job in Job.all {
    open_job(tab, job.title)
    if job != :tone { tab.click("Show hints") }
    if job == :reply {
      set_all(tab, [("Time/div", "10 ms"), ("Position", "4.00 div")])
    }

    expect_to_fit(tab)
    tab.click("Hand in")
    expect_to_fit(tab)
  }

  expect tab.count(css(".finding")) == 3
}

test "a debrief that blames Cycles among three flaws fits 1280 by 800" {
  set_time_limit(120s)
  tab = open_tab("/?seed=7")
  tab.resize(1280, 800)
  tab.set_frame_rate(4)
  set_all(tab, [
    ("Level", "0 V"), ("Volts/div", "5 V"), ("Position", "4.00 div"), ("Time/div", "2 ms"),
    ("Cycles", "20"),
  ])
  expect_to_fit(tab)
  tab.click("Hand in")
  expect tab.count(css(".finding")) == 3 and tab.is_visible("Cycles at 20")
  expect_to_fit(tab)
}

test "the manual fits 1280 by 800" {
  tab = open_tab("/")
  tab.resize(1280, 800)
  tab.click("Manual")
  wait(1s)
  (text, frame) = (tab.bounding_box(css(".manual")), tab.bounding_box(css("dialog")))
  expect text.y + text.height <= frame.y + frame.height <= 800.0
}

test "the manual covers Delay, Holdoff and an unsteady trace" {
  tab = open_tab("/")
  tab.click("Manual")
  expect tab.texts(css(".manual dt")).filter(it => it is "Delay" | "Holdoff")
    == ["Delay", "Holdoff"]
  expect tab.has_text(css(".manual"), "it isn't unsteady")
}

test "Cycles is beside the cursors' knobs at any width, and the probe's tag can still be read" {
  set_time_limit(120s)
  tab = open_tab("/")
  for width in [340, 360, 390, 720, 840, 1080, 1280, 1500] {
    tab.resize(width, 800)
    expect not tab.overflows_horizontally(css("html"))
    expect tab.bounding_box(dial("Cycles")).y == tab.bounding_box(dial("Cursor A")).y
    expect tab.bounding_box(css(".lead")).width >= 70.0
  }
}

test "the card and the manual explain Cycles" {
  tab = open_tab("/")
  expect tab.has_text(css("#job-card"), "Or span several, and set Cycles to how many.")
  tab.click("Manual")
  expect tab.texts(css(".manual dt")).has("Cycles")
  expect tab.has_text(css(".manual"), "it's all of them together that have to be in view")
}
