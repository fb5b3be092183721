// Turns traces into SVG. Its units are the screen's points, but its y axis points down.
import ./rules/measure { Cursor, Cursors, Quantity, lead_in_width, points_per_sample }
import ./rules/settings { screen_top, screen_width }
import ./rules/trace { Source, Trace, lead_in_samples }

// The drawing has a margin round the graticule, for the markers.
pub const left = -lead_in_width - 40
pub const top = -screen_top - 24
pub const width = screen_width + 40 - left
pub const height = -2 * top

pub data Point { x: Int, height: Int }

// The point that's these fractions of the way across and down the drawing.
pub fn point_at(across: F64, down: F64) -> Point {
  Point {
    x: (F64(left) + across * F64(width)).round().to_int_clamped(-width, 2 * width),
    height: -(F64(top) + down * F64(height)).round().to_int_clamped(-height, height),
  }
}

pub const tag_width = 38
pub const tag_height = 34

// The middle of the tag that has a cursor's letter.
pub fn tag_of(quantity: Quantity, cursors: Cursors, cursor: Cursor) -> Point {
  place = cursors.place_of(cursor)
  if quantity.is_voltage {
    Point { x: screen_width - 84 + 48 * Int(cursor), height: place }
  } else {
    Point { x: place, height: screen_top + 4 }
  }
}

pub fn Point.is_on_tag(self, tag: Point) -> Bool {
  (@x - tag.x).abs() <= tag_width / 2 and (@height - tag.height).abs() <= tag_height / 2
}

pub fn x_of(sample: Int) -> Int { (sample - lead_in_samples) * points_per_sample }

pub fn polyline(heights: [Int]) -> Text {
  List.filled_by(heights.size, i => "{x_of(i)},{-heights[i]}").join(" ")
}

// A polygon that covers the columns from `first` to `last`, each from its top y to its bottom one.
// A slow signal comes out as a line, and one that's too fast to draw as a band.
pub fn envelope(first: Int, last: Int, column: fn(Int) -> (Int, Int)) -> Text {
  var upper = List<Text>(), lower = List<Text>()
  for x in first..=last {
    (top_y, bottom_y) = column(x)
    upper.push("{x},{top_y}")
    lower.push("{x},{bottom_y}")
  }

  (upper + lower.reversed()).join(" ")
}

// The real signal during a sweep, neither sampled nor clipped. It's drawn as if the multiplier were
// right, so that the screen's labels are true of it.
pub fn real_signal(trace: Trace) -> Text {
  (signal, chosen) = (trace.source.signal, trace.settings)
  as_labeled = Source { signal, probe: chosen.multiplier }
  envelope(-lead_in_width, screen_width, x => {
    from = trace.start + chosen.delay_time() + chosen.time_across(2 * x - 1) / 2
    found = signal.extremes_between(from, from + chosen.time_across(1))
    (
      y_of(as_labeled.height_of(chosen, found.highest)),
      y_of(as_labeled.height_of(chosen, found.lowest)),
    )
  })
}

// The left and right of each showing of a burst's asked pulse, as far as it's on the screen.
pub fn asked_pulses(trace: Trace) -> List<(Int, Int)> {
  signal = trace.source.signal
  asked = signal.burst?.asked else return []
  (from, to) = trace.time_span()
  var spans = List<(Int, Int)>()
  for start in (from - asked.end()).round_up(signal.period) + asked.start..to by signal.period {
    spans.push((x_at(trace, max(start, from)), x_at(trace, min(start + asked.width, to))))
  }

  spans
}

fn x_at(trace: Trace, time: Int) -> Int {
  point = trace.settings.time_across(1)
  (time - trace.time_of(lead_in_samples) + point / 2).floor_div(point)
}

// What's far outside the drawing is brought nearer, since browsers draw huge shapes badly.
fn y_of(screen_height: Int) -> Int { -screen_height.clamp(-height, height) }

expect polyline([5, 0, -400]) == "-40,-5 -36,0 -32,400"
