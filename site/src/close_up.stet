// A small picture of the real signal, beside the samples that an answer was taken from.
import ./framing
import ./rules/trace { Trace }
import ./rules/units

// Any more dots than this would run together, so then only their line is drawn.
const most_dots = 50

pub view CloseUp(trace: Trace) {
  live framed = framing.frame(trace)
  live samples = @framed.samples

  <figure class="close-up">
    <svg
      viewBox="0 0 {framing.width} {framing.height}"
      role="img"
      aria-label="The real signal, and your samples of it"
    >
      if @framed.asked is some((left, right)) {
        <rect class="asked" x={left} y="-10" width={right - left} height={framing.height + 20}/>
      }
      <polygon points={@framed.outline}/>
      <polyline points={@samples.map(((x, y)) => "{x},{y}").join(" ")}/>
      if @samples.size <= most_dots {
        for i, (x, y) in @samples key i { <circle cx={x} cy={y} r="6"/> }
      }
    </svg>
    <figcaption>
      <span class="signal">"{units.seconds(@framed.duration)} of real signal"</span>
      <span class="samples">"{@samples.size.with_noun("sample")} of yours"</span>
      if @framed.asked is not none {
        <span class="pointed-out">"The pulse that you were asked for"</span>
      }
    </figcaption>
  </figure>
}
