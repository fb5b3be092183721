import test_tabs { css, open_blank_tab, open_tab, wait }
import ./helpers { drawn_heights, open_job, set, start_job, text_of }

with test_tabs

test "the first screen rolls, and says how it's set" {
  tab = open_tab("/")
  expect text_of(tab, ".readouts span")
    == "Rolling | Δ 2.50 ms | Rising at 3.20 V | 1 V/div DC | 500 µs/div | Delay 0 s | Sampling 50 kHz"
  before = drawn_heights(tab)
  wait(200ms)
  expect drawn_heights(tab) != before and tab.count(css(".afterglow")) == 3
}

test "a level inside the wave steadies it, and the sweep starts there on the chosen slope" {
  tab = open_tab("/")
  set(tab, "Level", "1.00 V")
  rising = drawn_heights(tab)
  wait(200ms)
  expect drawn_heights(tab) == rising and text_of(tab, "#trigger-state") == "Triggered"
  expect rising[9] < 100 and rising[10] == 100 and rising[11] > 100
  expect tab.attribute(css(".marker.level"), "transform") == "translate(1000 -100)"

  tab.click("Falling")
  falling = drawn_heights(tab)
  expect falling[9] > 100 and falling[10] == 100 and falling[11] < 100
}

test "Normal draws nothing until there's a crossing" {
  tab = open_tab("/")
  tab.click("Normal")
  expect tab.count(css("#display polyline")) == 0 and text_of(tab, "#trigger-state") == "Waiting"
  set(tab, "Level", "200 mV")
  expect drawn_heights(tab).size == 261
}

test "a stopped trace stays put, but still follows the knobs" {
  tab = open_tab("/")
  tab.click("Stop")
  before = drawn_heights(tab)
  wait(200ms)
  set(tab, "Position", "3.00 div")
  expect drawn_heights(tab) == before.map(height => min(height + 300, 400))
  expect text_of(tab, "#trigger-state") == "Stopped, not triggered"
}

test "someone who asks for less motion starts with the sweep stopped" {
  tab = open_blank_tab()
  tab.set_reduced_motion(true)
  tab.visit("/")
  expect text_of(tab, "#trigger-state") == "Stopped, not triggered"
}

test "Run and Stop apply to every job" {
  tab = start_job("Test tone")
  tab.click("Stop")
  open_job(tab, "Motor drive")
  expect text_of(tab, "#trigger-state") == "Stopped, not triggered"
  tab.click("Run")
  open_job(tab, "Test tone")
  expect text_of(tab, "#trigger-state") == "Rolling"
}

test "the multiplier relabels the screen, and leaves the trace alone" {
  tab = open_tab("/")
  set(tab, "Level", "1.00 V")
  before = drawn_heights(tab)
  tab.click("×10")
  expect drawn_heights(tab) == before
  expect tab.is_visible("10 V/div DC") and tab.is_visible("Rising at 10.0 V")
}

test "the markers move with Position, and one that's off the screen waits at its edge" {
  tab = open_tab("/")
  expect tab.count(css(".beyond")) == 0
  set(tab, "Position", "1.00 div")
  expect tab.attribute(css(".marker.ground"), "transform") == "translate(-40 -100)"
  expect tab.attribute(css(".marker.level.beyond"), "transform") == "translate(1000 -400)"
}

test "the grid is ten divisions by eight, so that the marked scales are true of it" {
  tab = open_tab("/")
  expect tab.count(css(".graticule line")) == 11 + 9
  for x in 0..=1000 by 100 {
    expect tab.count(css(".graticule [x1='{x}'][x2='{x}'][y1='-400'][y2='400']")) == 1
  }

  for y in -400..=400 by 100 {
    expect tab.count(css(".graticule [x1='0'][x2='1000'][y1='{y}'][y2='{y}']")) == 1
  }
}
