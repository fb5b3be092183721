// The instrument as a whole.
import ./bench
import ./cursors { CursorKnobs }
import ./panel { Panel }
import ./screen { Screen }

pub view Scope() {
  <section class="scope light" aria-label="Oscilloscope">
    <div class="bezel"><Screen/></div>
    <div class="controls"><Panel/></div>
    <div class="apron"><ProbeLead/><CursorKnobs/></div>
  </section>
}

// The tag on the lead is the only place that says which probe is really plugged in.
view ProbeLead() {
  live label = bench.source.probe.label

  <svg
    class="lead"
    viewBox="0 0 200 84"
    role="img"
    aria-label="The probe's lead, with a tag that says {@label}"
  >
    <circle class="socket" cx="30" cy="36" r="22"/>
    <path class="cable" d="M 30 36 C 70 36 70 16 120 18 S 190 40 190 110"/>
    <circle class="plug" cx="30" cy="36" r="13"/>
    <g transform="translate(116 16) rotate(-5)">
      <path class="tag" d="M -8 -6 h 16 v 16 h 24 v 48 h -64 v -48 h 24 z"/>
      <text y="26" font-size="11">"PROBE"</text>
      <text id="probe-tag" y="49" font-size="22">{@label}</text>
    </g>
  </svg>
}
