// The knobs and switches beside the screen.
import ./bench
import ./knob { Knob }
import ./manual { purpose_of, sweep_purpose }
import ./rules/controls { Control, click_of, setting_of, turned }

// A scale has few clicks and a position has many, so they take different lengths of drag.
const most_coarse_clicks = 20
const coarse_travel = 22.0
const fine_travel = 4.0

pub view Panel() {
  <div class="panel">
    <section class="group vertical">
      <h2>"Vertical"</h2>
      <Dial control={:volts}/>
      <Dial control={:position}/>
      <Switch control={:coupling}/>
      <Switch control={:multiplier}/>
    </section>
    <section class="group horizontal">
      <h2>"Horizontal"</h2>
      <Dial control={:time}/>
      <Dial control={:delay}/>
      <Sweep/>
    </section>
    <section class="group trigger">
      <h2>"Trigger"</h2>
      <Dial control={:level}/>
      <Dial control={:holdoff}/>
      <Switch control={:slope}/>
      <Switch control={:mode}/>
    </section>
  </div>
}

pub view Dial(control: Control) {
  live is_coarse = control.last - control.first <= most_coarse_clicks

  <Slot control={control}>
    <Knob
      label={control.label}
      tip={purpose_of(control)}
      value={click_of(control, bench.settings)}
      low={control.first}
      high={control.last}
      shown={setting_of(control, bench.settings)}
      travel={if @is_coarse { coarse_travel } else { fine_travel }}
      on.turn={bench.turn(control, value)}
    />
  </Slot>
}

// Each key is labeled with the setting that it gives.
view Switch(control: Control) {
  <Slot control={control}>
    <Keys label={control.label} tip={purpose_of(control)}>
      for click in control.first..=control.last {
        <button
          aria-pressed={click == click_of(control, bench.settings)}
          on.click={bench.turn(control, click)}
        >
          {setting_of(control, turned(bench.settings, control, click))}
        </button>
      }
    </Keys>
  </Slot>
}

// Run and Stop belong to the bench's clock, and not to a job's settings.
view Sweep() {
  live is_debrief = bench.verdict is not none

  <div class="slot slot-sweep">
    <Keys label="Sweep" tip={sweep_purpose}>
      <button
        disabled={@is_debrief}
        aria-pressed={bench.is_running}
        on.click={bench.set_running(true)}
      >
        "Run"
      </button>
      <button
        class="stop"
        disabled={@is_debrief}
        aria-pressed={not bench.is_running}
        on.click={bench.set_running(false)}
      >
        "Stop"
      </button>
    </Keys>
  </div>
}

view Slot(control: Control, children: view()) {
  <div class="slot slot-{control.name}" class.lit={bench.lit_controls.has(control)}>children()</div>
}

view Keys(label: Str, tip: Str, children: view()) {
  <span class="name" data-tip={tip}>{label}</span>
  <div class="keys" role="group" aria-label={label}>children()</div>
}
