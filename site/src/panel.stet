// The knobs and switches beside the screen.
import ./bench
import ./knob { Knob }
import ./manual { purpose_of, sweep_purpose }
import ./rules/controls { Control, setting_of }
import ./rules/settings { Coupling, Mode, Probe, Slope }

// A scale has few clicks and a position has many, so they take different lengths of drag.
const coarse_travel = 22.0
const fine_travel = 4.0

pub view Panel() {
  <div class="panel"><Vertical/><Horizontal/><Trigger/></div>
}

view Vertical() {
  live now = bench.settings

  <section class="group vertical">
    <h2>"Vertical"</h2>
    <Dial
      control={:volts}
      clicks={@now.volts_step}
      low={0}
      high={settings.last_volts_step}
      travel={coarse_travel}
      on.turn={bench.adjust(:volts(value))}
    />
    <Dial
      control={:position}
      clicks={@now.position}
      low={-settings.position_reach}
      high={settings.position_reach}
      travel={fine_travel}
      on.turn={bench.adjust(:position(value))}
    />
    <Switch control={:coupling}>
      for coupling in Coupling.all {
        <button
          aria-pressed={coupling == @now.coupling}
          on.click={bench.adjust(:coupling(coupling))}
        >
          {coupling.label}
        </button>
      }
    </Switch>
    <Switch control={:multiplier}>
      for probe in Probe.all {
        <button aria-pressed={probe == @now.multiplier} on.click={bench.adjust(:multiplier(probe))}>
          {probe.label}
        </button>
      }
    </Switch>
  </section>
}

view Horizontal() {
  live is_debrief = bench.verdict is not none
  live now = bench.settings

  <section class="group horizontal">
    <h2>"Horizontal"</h2>
    <Dial
      control={:time}
      clicks={@now.time_step}
      low={0}
      high={settings.last_time_step}
      travel={coarse_travel}
      on.turn={bench.adjust(:time(value))}
    />
    <Dial
      control={:delay}
      clicks={@now.delay_clicks()}
      low={settings.first_delay_click}
      high={settings.last_delay_click}
      travel={fine_travel}
      on.turn={bench.adjust(:delay(value))}
    />
    <div class="slot slot-sweep">
      <Keys label="Sweep" tip={sweep_purpose}>
        <button
          disabled={@is_debrief}
          aria-pressed={bench.is_running}
          on.click={bench.set_running(true)}
        >
          "Run"
        </button>
        <button
          class="stop"
          disabled={@is_debrief}
          aria-pressed={not bench.is_running}
          on.click={bench.set_running(false)}
        >
          "Stop"
        </button>
      </Keys>
    </div>
  </section>
}

view Trigger() {
  live now = bench.settings

  <section class="group trigger">
    <h2>"Trigger"</h2>
    <Dial
      control={:level}
      clicks={@now.level_clicks()}
      low={-settings.level_reach}
      high={settings.level_reach}
      travel={fine_travel}
      on.turn={bench.adjust(:level(value))}
    />
    <Dial
      control={:holdoff}
      clicks={@now.holdoff_ms}
      low={0}
      high={settings.longest_holdoff_ms}
      travel={fine_travel}
      on.turn={bench.adjust(:holdoff(value))}
    />
    <Switch control={:slope}>
      for slope in Slope.all {
        <button aria-pressed={slope == @now.slope} on.click={bench.adjust(:slope(slope))}>
          {slope.label}
        </button>
      }
    </Switch>
    <Switch control={:mode}>
      for mode in Mode.all {
        <button aria-pressed={mode == @now.mode} on.click={bench.adjust(:mode(mode))}>
          {mode.label}
        </button>
      }
    </Switch>
  </section>
}

// This one sits with the cursors' knobs, below the screen.
pub view CyclesDial() {
  <Dial
    control={:cycles}
    clicks={bench.settings.cycles}
    low={1}
    high={settings.most_cycles}
    travel={coarse_travel}
    on.turn={bench.adjust(:cycles(value))}
  />
}

view Slot(control: Control, children: view()) {
  <div class="slot slot-{control.name}" class.lit={bench.lit_controls.has(control)}>children()</div>
}

view Dial(control: Control, clicks: Int, low: Int, high: Int, travel: F64, on.turn: Int) {
  <Slot control={control}>
    <Knob
      label={control.label}
      tip={purpose_of(control)}
      value={clicks}
      low={low}
      high={high}
      shown={setting_of(control, bench.settings)}
      travel={travel}
      on.turn={on.turn(value)}
    />
  </Slot>
}

view Switch(control: Control, children: view()) {
  <Slot control={control}>
    <Keys label={control.label} tip={purpose_of(control)}>children()</Keys>
  </Slot>
}

view Keys(label: Str, tip: Str, children: view()) {
  <span class="name" data-tip={tip}>{label}</span>
  <div class="keys" role="group" aria-label={label}>children()</div>
}
