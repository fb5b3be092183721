// Dragging a cursor or a marker on the screen.
import ./bench
import ./plot { Point }
import ./rules/measure { Cursor, lead_in_width }
import ./rules/settings { clicks_per_division, points_per_division, screen_top, screen_width }

// A press this close to a cursor picks it up where it is. One that's further off calls it over.
const grab_distance = 20

type Handle = level | ground | cursor(which: Cursor, offset: Int)

data Grip { pointer: Int, handle: Handle }

var grip: Grip? = none

pub fn press(event: PointerEvent) {
  if event.button != 0 { return }
  @grip = Grip { pointer: event.id, handle: handle_at(point_under(event)) }
  move(event)
}

pub fn move(event: PointerEvent) {
  held = @grip else return
  if event.id != held.pointer { return }

  point = point_under(event)
  height = point.height.clamp(-screen_top, screen_top)
  match held.handle {
    :level => bench.turn(:level, height_in_clicks(height) - bench.settings.position)
    :ground => bench.turn(:position, height_in_clicks(height))
    :cursor(which, offset) => bench.move_cursor(which, along_cursors(point) + offset)
  }
}

pub fn release(event: PointerEvent) {
  if @grip?.pointer == event.id { @grip = none }
}

fn handle_at(point: Point) -> Handle {
  // Tags are drawn over all else, and B's over A's.
  for cursor in reverse Cursor.all {
    if point.is_on_tag(plot.tag_of(bench.job.quantity, bench.cursors, cursor)) {
      return pick_up(cursor, point)
    }
  }

  if point.x > screen_width { return :level }
  if point.x < -lead_in_width { return :ground }
  pick_up(bench.cursors.nearest_to(along_cursors(point)), point)
}

fn pick_up(cursor: Cursor, point: Point) -> Handle {
  offset = bench.cursors.place_of(cursor) - along_cursors(point)
  :cursor(cursor, if offset.abs() <= grab_distance { offset } else { 0 })
}

fn along_cursors(point: Point) -> Int {
  if bench.job.quantity.is_voltage { point.height } else { point.x }
}

fn height_in_clicks(height: Int) -> Int {
  (height * clicks_per_division + points_per_division / 2).floor_div(points_per_division)
}

fn point_under(event: PointerEvent) -> Point {
  plot.point_at(event.x / event.width, event.y / event.height)
}
