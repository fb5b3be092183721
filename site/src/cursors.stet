// The two measuring cursors: their lines on the screen, and their knobs below it.
import ./bench
import ./knob { Knob }
import ./manual { cursor_purpose }
import ./panel { Dial }
import ./plot { Point, tag_height, tag_width }
import ./rules/measure { Cursor, lead_in_width }
import ./rules/settings { screen_top, screen_width }
import ./rules/units

pub view CursorLines() {
  for cursor in Cursor.all {
    place = bench.cursors.place_of(cursor)
    <g class="cursor cursor-{cursor.name}">
      if bench.job.quantity.is_voltage {
        <line x1={-lead_in_width} x2={screen_width} y1={-place} y2={-place}/>
      } else {
        <line x1={place} x2={place} y1={-screen_top} y2={screen_top}/>
      }
      <Tag cursor={cursor} at={plot.tag_of(bench.job.quantity, bench.cursors, cursor)}/>
    </g>
  }
}

view Tag(cursor: Cursor, at: Point) {
  <rect
    x={at.x - tag_width / 2}
    y={-at.height - tag_height / 2}
    width={tag_width}
    height={tag_height}
    rx="7"
  />
  <text x={at.x} y={9 - at.height}>{cursor.label}</text>
}

pub view CursorKnobs() {
  live reach = bench.job.quantity.reach()

  <div class="cursor-knobs">
    for cursor in Cursor.all {
      place = bench.cursors.place_of(cursor)
      <Knob
        label="Cursor {cursor.label}"
        tip={cursor_purpose}
        value={place}
        low={@reach.0}
        high={@reach.1}
        shown={value_at(place)}
        travel={2.0}
        on.turn={bench.move_cursor(cursor, value)}
      />
    }
    if bench.job.quantity == :frequency { <Dial control={:cycles}/> }
  </div>
}

// A cursor's voltage above ground, or its time from the trigger.
fn value_at(place: Int) -> Text {
  if bench.job.quantity.is_voltage {
    span(place - bench.settings.ground_height())
  } else {
    units.seconds(bench.settings.time_at(place))
  }
}

pub fn span(points: Int) -> Text {
  if bench.job.quantity.is_voltage {
    units.volts(bench.settings.volts_across(points))
  } else {
    units.seconds(bench.settings.time_across(points))
  }
}
