// Turns traces into SVG. Its units are the screen's points, but its y axis points down.
import ./rules/measure { lead_in_width, points_per_sample }
import ./rules/settings { screen_top, screen_width }
import ./rules/trace { lead_in_samples }

// The drawing has a margin round the graticule, for the markers.
pub const left = -lead_in_width - 40
pub const top = -screen_top - 24
pub const width = screen_width + 40 - left
pub const height = -2 * top

pub data Point { x: Int, height: Int }

// The point that's these fractions of the way across and down the drawing.
pub fn point_at(across: F64, down: F64) -> Point {
  Point {
    x: (F64(left) + across * F64(width)).round().to_int_clamped(-width, 2 * width),
    height: -(F64(top) + down * F64(height)).round().to_int_clamped(-height, height),
  }
}

pub fn x_of(sample: Int) -> Int { (sample - lead_in_samples) * points_per_sample }

pub fn polyline(heights: [Int]) -> Text {
  List.filled_by(heights.size, i => "{x_of(i)},{-heights[i]}").join(" ")
}

expect polyline([5, 0, -400]) == "-40,-5 -36,0 -32,400"
