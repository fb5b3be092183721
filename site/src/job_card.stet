// The sheet of paper beside the scope.
import icons { Icon }
import ./bench
import ./debrief { Debrief }
import ./room { Room }
import ./rules/jobs { Job }
import ./rules/measure { Quantity }
import ./rules/remedies { Remedy }
import ./rules/settings { most_cycles }
import ./stories
import ./rules/units

pub view JobCard() {
  live is_crowded = bench.verdict is some(given) and given.flaws.size >= 3

  <article id="job-card" class="job-card light" class.crowded={@is_crowded} tabindex="-1">
    <p class="eyebrow">"Job {bench.job.number()} of {Job.all.size}"</p>
    <h2>{bench.job.title}</h2>
    if bench.verdict is some(verdict) {
      <Debrief key={bench.job} verdict={verdict}/>
    } else {
      <Brief/>
    }
  </article>
}

view Brief() {
  if bench.replaces_class_signal {
    <p class="alert">
      "This isn't the class's signal, because your logbook already has the answer to that one."
    </p>
  }
  <p>{stories.story(bench.job)}</p>
  <p class="question">{stories.question(bench.job)}</p>
  <p class="aside">{stories.method(bench.job.quantity)}</p>
  <Hint/>
  <Answer/>
}

const no_advice = "This trace is sound. Now place the cursors."
const all_hints = Remedy.all.map(remedy => remedy.advice) + [no_advice]

view Hint() {
  <label class="hint-switch">
    <input
      type="checkbox"
      role="switch"
      checked={bench.wants_hints}
      on.change={bench.set_hints(checked)}
    />
    "Show hints"
  </label>
  <div role="status">
    if bench.wants_hints {
      <p id="hint">
        <Icon name={icons.lightbulb}/>
        <Room texts={all_hints}>{bench.hint?.advice else no_advice}</Room>
      </p>
    }
  </div>
}

fn caption(quantity: Quantity, cycles: Int) -> Text {
  "{quantity.label}, by your cursors{if cycles > 1 { " over {cycles} cycles" } else { "" }}"
}

view Answer() {
  live quantity = bench.job.quantity
  live reading = @quantity.reading(bench.settings, bench.cursors)
  live most = if @quantity == :frequency { most_cycles } else { 1 }

  <div class="answer">
    <p class="eyebrow">
      <Room texts={[caption(@quantity, @most)]}>{caption(@quantity, bench.settings.cycles)}</Room>
    </p>
    if bench.is_blank {
      <p id="reading">"There's no trace to measure."</p>
    } else if @reading is some(reading) {
      <p id="reading" class="figure">{units.amount(@quantity, reading)}</p>
    } else {
      <p id="reading">"Move the cursors apart."</p>
    }
    <button
      class="primary"
      disabled={bench.is_blank or @reading is none}
      on.click={bench.hand_in()}
    >
      "Hand in"
    </button>
  </div>
}
