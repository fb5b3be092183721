// Turns traces into SVG. Its units are the screen's points, but its y axis points down.
import ./rules/measure { points_per_sample }
import ./rules/trace { lead_in_samples }

pub fn x_of(sample: Int) -> Int { (sample - lead_in_samples) * points_per_sample }

pub fn polyline(heights: [Int]) -> Text {
  List.filled_by(heights.size, i => "{x_of(i)},{-heights[i]}").join(" ")
}

expect polyline([5, 0, -400]) == "-40,-5 -36,0 -32,400"
