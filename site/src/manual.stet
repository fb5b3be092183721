// What each control does, and what it takes to be trusted.
import ./rules/controls { Control }
import ./rules/flaws { fewest_samples, height_tolerance_percent }
import ./rules/measure { tolerance_percent }

pub table purpose_of(control: Control) -> Str {
  :volts      => "How many volts one square of the screen stands for. Whatever doesn't fit is cut off flat."
  :position   => "Slides the trace up or down. The 0 marker shows where ground is, and can be dragged."
  :coupling   => "DC shows the whole voltage. AC takes away its steady part, and leaves what changes."
  :multiplier => "A ×10 probe passes on a tenth of the voltage. Tell the scope which probe it has, or its numbers will be wrong."
  :time       => "How long one square lasts. Each square gets 25 samples, so a slow sweep misses quick things."
  :delay      => "The time from the trigger to the grid's left edge. Turn it down to see what came before the trigger, or up to see what came long after."
  :level      => "The voltage at which each sweep starts. The T marker shows it, and can be dragged."
  :holdoff    => "After a trigger, the scope ignores crossings until the sweep is over and this long has passed. Make it outlast a burst, and end before the next."
  :slope      => "Whether a sweep starts as the signal rises through the level, or as it falls through it."
  :mode       => "If no crossing comes within 50 ms, Auto sweeps anyway. Normal waits for as long as it takes."
  :cycles     => "How many whole cycles you've counted between the cursors. A frequency is that many divided by their time, so with more, a slip of a cursor matters less."
}

pub const sweep_purpose = "Stop freezes the picture, but that isn't the same as triggering it. Nor does it cure an unsteady trace."
pub const cursor_purpose = "Drag a cursor on the screen, and make small changes with its knob."

pub view Manual() {
  <div class="manual">
    <section>
      <h3>"Taking a measurement"</h3>
      <ol>
        <li>"Fit the signal on the screen, with Volts/div and Time/div."</li>
        <li>"Steady it, by putting Level inside its swing. If it still hops, turn Holdoff."</li>
        <li>"Drag the two cursors into place, and hand in what they read."</li>
      </ol>
      <p>
        "To turn a knob, drag it up or down, scroll over it, or use the arrow keys. With Shift, a key makes ten clicks."
      </p>
      <p>
        "The trigger is at the grid's left edge until you turn Delay, and the cursors' times count from it. The dim strip shows the moment just before the grid."
      </p>
      <p>
        "For a frequency, you can span several cycles, and set Cycles to how many. Then it's all of them together that have to be in view, and a square wide."
      </p>
      <h3>"An answer is trusted when"</h3>
      <ul>
        <li>"it's within {tolerance_percent}% of the truth;"</li>
        <li>"the trace is triggered, and isn't clipped;"</li>
        <li>
          "it isn't unsteady, with sweeps that are triggered at different points of the signal;"
        </li>
        <li>
          "the signal's finest detail, such as a cycle or a pulse, gets {fewest_samples} samples;"
        </li>
        <li>
          "what you measure is all in view, at least a square tall, and a square wide if it's timed;"
        </li>
        <li>
          "and for a voltage, the samples catch its peaks, so that the trace's height is within "
          "{height_tolerance_percent}% of the truth, and Probe matches the tag on the lead."
        </li>
      </ul>
    </section>
    <section>
      <h3>"The controls"</h3>
      <dl>
        for control in Control.all {
          <dt>{control.label}</dt>
          <dd>{purpose_of(control)}</dd>
        }
        <dt>"Sweep"</dt>
        <dd>{sweep_purpose}</dd>
        <dt>"Cursors"</dt>
        <dd>{cursor_purpose}</dd>
      </dl>
    </section>
  </div>
}
