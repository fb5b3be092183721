// What each job's card says, before the answer and after a trusted one.
import ./rules/jobs { Job }
import ./rules/measure { Quantity }

pub table story(job: Job) -> Str {
  :tone   => "The lab's signal generator has lost its dial, and its tone won't stay still on the screen."
  :pedal  => "A guitarist says that this pedal distorts, and the trace seems to agree. Its maker swears that it's clean."
  :motor  => "This motor's transistor needs at least 8 V at its gate. The last person to look saw about one, and ordered a new driver."
  :sonar  => "A robot's sonar should be far too high to hear. Yet here's a steady tone that anyone could hear, in a silent room."
  :servo  => "A model plane's rudder is steered by one short pulse, fifty times a second. The scope triggers, but where's the pulse?"
  :supply => "An amplifier hums, though its 12 V supply looks perfectly flat. Something small is riding on top of it."
  :reset  => "A board restarts itself once or twice a second. Its 3.3 V reset line may be dipping, for a few millionths of a second."
  :relay  => "Once or twice a second a relay opens, and its coil kicks back hard. Nothing on the scope has been set for it."
  :remote => "A television ignores its remote, whose bursts should each open with one long pulse. The scope says Triggered, but nothing stands still."
  :reply  => "A controller calls a sensor with four quick pulses, and after a pause the sensor replies with a fifth. Its width is the sensor's reading."
}

pub table question(job: Job) -> Str {
  :tone   => "What's the tone's frequency?"
  :pedal  => "How large is the note, peak to peak?"
  :motor  => "How large is the drive, peak to peak?"
  :sonar  => "What's the sonar's frequency?"
  :servo  => "How wide is the pulse?"
  :supply => "How large is the ripple, peak to peak?"
  :reset  => "How wide is the glitch?"
  :relay  => "How large is the kick, peak to peak?"
  :remote => "How wide is the burst's first pulse?"
  :reply  => "How wide is the fifth pulse?"
}

pub table moral(job: Job) -> Str {
  :tone   => "A trace stands still when every sweep starts at the same point of the wave."
  :pedal  => "The pedal is clean. A flat top at the screen's edge is the scope's doing."
  :motor  => "The driver was fine. A scope can't tell which probe it has, so check before you believe a voltage."
  :sonar  => "Steady isn't the same as true. A real wave only stretches when you change Time/div, but a false one changes its frequency."
  :servo  => "The slope chooses which edge starts the sweep, and so what you get to see."
  :supply => "AC coupling takes away the steady voltage, so that you can magnify what's left."
  :reset  => "Auto shows what usually happens, and Normal waits for what you asked to see."
  :relay  => "A peak can be lost off the screen, between two samples, or before the sweep. You caught this one."
  :remote => "Triggered isn't the same as steady. Holdoff sits out the rest of a burst, so that every sweep starts on its first pulse."
  :reply  => "You needn't trigger on what you measure. Trigger on something that you can rely on, and let Delay take you there."
}

pub table method(quantity: Quantity) -> Str {
  :frequency    => "Steady the trace, and drag cursors A and B to be one whole cycle apart. Or span several, and set Cycles to how many."
  :peak_to_peak => "Steady the trace, and drag cursors A and B to its highest and lowest points."
  :width        => "Steady the trace, and drag cursors A and B to the two edges, halfway up."
}
