// Steps and questions that the page tests share.
import json
import random
import test_tabs { BoundingBox, BrowserTab, css, open_blank_tab, open_tab }
import ./rules/log { Entry }

pub fn text_of(tab: BrowserTab, selector: Str) -> Text { tab.texts(css(selector)).join(" | ") }

// The corners of a line or a polygon, each as its x and its height.
pub fn points_of(tab: BrowserTab, selector: Str) -> List<(Int, Int)> {
  points = tab.attribute(css(selector), "points") else panic("it has no points")
  points.split(' ').list().map(pair => {
    (x, y) = pair.cut(',')
    (x.to_int() else panic("bad x"), -(y?.to_int() else panic("bad y")))
  })
}

pub fn drawn_heights(tab: BrowserTab) -> List<Int> {
  points_of(tab, ".trace").map(point => point.1)
}

pub fn shown_on(tab: BrowserTab, knob: Str) -> Text {
  tab.attribute(dial(knob), "aria-valuetext") else panic("it isn't a knob")
}

pub fn dial(knob: Str) -> Text { css("[role=slider][aria-label='{knob}']") }

pub fn turn(tab: BrowserTab, knob: Str, clicks: Int) {
  key = if clicks > 0 { "up" } else { "down" }
  for _ in 0..clicks.abs() / 10 { tab.press_in(dial(knob), "shift+{key}") }
  for _ in 0..clicks.abs() % 10 { tab.press_in(dial(knob), key) }
}

pub fn place_of(tab: BrowserTab, knob: Str) -> Int {
  tab.attribute(dial(knob), "aria-valuenow")?.to_int() else panic("it isn't a knob")
}

pub fn turn_to(tab: BrowserTab, knob: Str, place: Int) {
  turn(tab, knob, place - place_of(tab, knob))
}

// What a knob shows, as a number of volts, seconds, divisions or cycles.
pub fn number_in(shown: Str) -> F64 {
  if shown == "Off" { return 0.0 }

  plain = shown.replace("−", "-")
  (number, unit) = plain.cut(' ')
  scale = match unit else "" {
    "ns" => 1e-9
    "µs" | "µV" => 1e-6
    "ms" | "mV" => 1e-3
    else => 1.0
  }

  scale * (number.to_float() else panic("it isn't a number"))
}

// Sets a knob or a switch until it reads as wanted, as in `set(tab, "Level", "−2.10 V")`.
pub fn set(tab: BrowserTab, control: Str, wanted: Str) {
  if tab.count(dial(control)) == 0 {
    tab.click(css(".keys[aria-label='{control}'] button", text: wanted))
    return
  }

  var shown = shown_on(tab, control)
  way = if number_in(wanted) > number_in(shown) { 1 } else { -1 }
  while shown != wanted {
    turn(tab, control, way)
    before = replace(edit shown, shown_on(tab, control))
    if shown == before { panic("no click of the knob reads that") }
  }
}

// The order can matter, since Probe relabels the voltages, and the scales size the other clicks.
pub fn set_all(tab: BrowserTab, settings: [(Str, Str)]) {
  for (control, wanted) in settings { set(tab, control, wanted) }
}

// Uses every knob and switch once, in a drawn order and a drawn way, and calls `check` after each.
pub fn use_every_control(tab: BrowserTab, edit rng: random.Rng, check: fn()) {
  var names = tab.texts(css(".scope .name"))
  rng.shuffle(edit names)
  for name in names {
    if tab.count(dial(name)) == 1 {
      keys = ["up", "down", "shift+up", "shift+down", "home", "end"]
      tab.press_in(dial(name), keys[rng.below(keys.size)])
    } else {
      // Sweep can't be changed in a debrief.
      others = tab.texts(css(".keys[aria-label='{name}'] :enabled[aria-pressed=false]"))
      if others.is_empty() { continue }
      tab.click(others[rng.below(others.size)])
    }

    check()
  }
}

pub fn open_job(tab: BrowserTab, title: Str) { tab.click(css("[role=tab]", showing: title)) }

// Opens a job in a new tab. Whatever `settings` doesn't give is as the job starts.
pub fn start_job(title: Str, settings: [(Str, Str)] = [], seed: Int = 7) -> BrowserTab {
  tab = open_tab("/?seed={seed}")
  tab.set_frame_rate(10)
  open_job(tab, title)
  set_all(tab, settings)
  tab
}

// These places are in hundredths of a division, since several can read the same on a cursor's knob.
pub fn place_cursors(tab: BrowserTab, a: Int, b: Int) {
  turn_to(tab, "Cursor A", a)
  turn_to(tab, "Cursor B", b)
}

pub fn hand_in(tab: BrowserTab, a: Int, b: Int) {
  place_cursors(tab, a, b)
  tab.click("Hand in")
}

// Each flaw in the debrief, and the setting that's blamed for it.
pub fn findings_on(tab: BrowserTab) -> Text { text_of(tab, ".finding h3") }

pub fn outcome(tab: BrowserTab) -> Text { text_of(tab, ".stamp, .comparison dd") }

pub const sound_hint = "This trace is sound. Now place the cursors."

// Opens the page in a browser that already has this text as its logbook.
pub fn open_on_logbook(saved: Str, address: Str = "/") -> BrowserTab {
  tab = open_blank_tab()
  plant_logbook(tab, saved)
  tab.visit(address)
  tab
}

pub fn plant_logbook(tab: BrowserTab, saved: Str?) { tab.store(:local, "logbook", saved) }

pub fn saved_logbook(tab: BrowserTab) -> Text {
  tab.stored(:local, "logbook") else panic("nothing has been saved")
}

pub fn saved_entries(tab: BrowserTab) -> List<Entry> {
  json.decode<List<Entry>>(saved_logbook(tab))
}

pub fn damage_logbook(tab: BrowserTab, from: Str, to: Str) {
  plant_logbook(tab, saved_logbook(tab).replace(from, to))
}

pub fn lies_within(inner: BoundingBox, outer: BoundingBox) -> Bool {
  outer.x <= inner.x
    and inner.x + inner.width <= outer.x + outer.width
    and outer.y <= inner.y
    and inner.y + inner.height <= outer.y + outer.height
}
