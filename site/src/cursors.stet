// The two measuring cursors: their lines on the screen, and their knobs below it.
import ./bench
import ./knob { Knob }
import ./rules/measure { Cursor, lead_in_width }
import ./rules/settings { screen_top, screen_width }
import ./units

pub view CursorLines() {
  for cursor in Cursor.all {
    place = bench.cursors.place_of(cursor)
    <g class="cursor cursor-{cursor.name}">
      if bench.job.quantity.is_voltage {
        <line x1={-lead_in_width} x2={screen_width} y1={-place} y2={-place}/>
        <Tag cursor={cursor} x={screen_width - 84 + 48 * Int(cursor)} y={-place}/>
      } else {
        <line x1={place} x2={place} y1={-screen_top} y2={screen_top}/>
        <Tag cursor={cursor} x={place} y={-screen_top - 4}/>
      }
    </g>
  }
}

view Tag(cursor: Cursor, x: Int, y: Int) {
  <rect x={x - 19} y={y - 17} width="38" height="34" rx="7"/>
  <text x={x} y={y + 9}>{cursor.label}</text>
}

pub view CursorKnobs() {
  live reach = bench.job.quantity.reach()

  <div class="cursor-knobs">
    for cursor in Cursor.all {
      place = bench.cursors.place_of(cursor)
      <Knob
        label="Cursor {cursor.label}"
        tip="Drag the cursor on the screen, and make small changes here."
        value={place}
        low={@reach.0}
        high={@reach.1}
        shown={value_at(place)}
        travel={2.0}
        on.turn={bench.move_cursor(cursor, value)}
      />
    }
  </div>
}

// A cursor's voltage above ground, or its time since the sweep started.
fn value_at(place: Int) -> Text {
  span(if bench.job.quantity.is_voltage { place - bench.settings.ground_height() } else { place })
}

pub fn span(points: Int) -> Text {
  if bench.job.quantity.is_voltage {
    units.volts(bench.settings.volts_across(points))
  } else {
    units.seconds(bench.settings.time_across(points))
  }
}
