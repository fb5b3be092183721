import ./rules/jobs { Job }
import ./rules/settings { Settings, Slope, last_time_step }
import ./rules/signal { volt }
import ./rules/trace { swept }

test "the close-up shows as much of a pulse as the trace did" (seed: u32, part: u8, slope: Slope) {
  source = Job.servo.source(seed)
  armed_at = source.signal.period * part / 256

  // The first level triggers, and the second leaves the trace to roll.
  for level in [2 * volt, 8 * volt] {
    for time_step in 0..=last_time_step {
      chosen = Settings { ..Job.servo.first_settings(), level, slope, time_step }
      drawn = swept(source, chosen, armed_at)
      ys = frame(drawn).samples.map(sample => sample.1)

      // The pulse is 250 points tall on the screen, and fills the close-up.
      expect (ys.min() else height) == (250 - (drawn.heights.max() else 0)) * height / 250
    }
  }
}
