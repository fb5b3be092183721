// The front panel's settings, and the size of the screen that they apply to.
import ./signal { millivolt, second }

// Places on the screen are counted in points, from the middle of its left edge.
pub const points_per_division = 100
pub const screen_width = 10 * points_per_division
pub const screen_top = 4 * points_per_division

// The scope's memory is fixed, so a slower sweep has to take its samples further apart.
pub const samples_per_division = 25

// Position and Level move by a tenth of a division for each click of their knobs.
pub const clicks_per_division = 10
pub const position_reach = 4 * clicks_per_division

// Delay moves by half a division for each click.
pub const first_delay_click = -20

pub const longest_holdoff_ms = 100
pub const most_cycles = 20

pub const last_volts_step = 11
pub const last_time_step = 17

pub type VoltsStep = Int where 0 <= it <= last_volts_step
pub type TimeStep = Int where 0 <= it <= last_time_step
pub type Position = Int where -position_reach <= it <= position_reach

pub type Holdoff = Int where 0 <= it <= longest_holdoff_ms
pub type Cycles = Int where 1 <= it <= most_cycles
pub type Lead = Int where 1 <= it <= -first_delay_click
pub type Lag = Int where 0 <= it <= 5 * second

// The grid's left edge is so many clicks before the trigger, or so long after it. So when Time/div
// changes, a negative Delay keeps its divisions and a positive one keeps its time.
pub type Delay = before(Lead) | after(Lag)

pub table Probe | factor: Int | label: Str {
  x1            | 1           | "×1"
  x10           | 10          | "×10"
  x100          | 100         | "×100"
}

pub table Coupling | label: Str {
  dc               | "DC"
  ac               | "AC"
}

pub table Slope | label: Str {
  rising        | "Rising"
  falling       | "Falling"
}

pub table Mode | label: Str {
  auto         | "Auto"
  normal       | "Normal"
}

pub data Settings {
  volts_step: VoltsStep,
  time_step: TimeStep,
  position: Position = 0,
  coupling: Coupling = :dc,
  // The probe that the scope has been told it has. As on a real one, this only changes the labels.
  multiplier: Probe = :x1,
  // The trigger's voltage, as it arrives at the scope's socket.
  level: Int = 0,
  slope: Slope = :rising,
  mode: Mode = :auto,
  delay: Delay = :after(0),
  holdoff_ms: Holdoff = 0,
  // How many cycles the cursors are said to span. It only counts toward a frequency.
  cycles: Cycles = 1,
}

// The scale knobs click through 1, 2, 5, 10, 20, 50 and so on.
type Rung = Int where 1 <= it <= 500_000

const one_two_five: List<Rung> =
  List.filled_by(last_time_step + 1, step => [1, 2, 5][step % 3] * 10.pow(step / 3))

// The voltage at the socket that moves the trace by one division, from 1 mV to 5 V.
pub fn Settings.sensitivity(self) -> Int {
  claim result == 1000 * [1, 2, 5, 10, 20, 50, 100, 200, 500, 1000, 2000, 5000][@volts_step]

  one_two_five[@volts_step] * millivolt
}

// What the screen says that a division is worth, which is only true if the multiplier is right.
pub fn Settings.volts_per_division(self) -> Int { @sensitivity() * @multiplier.factor }

// This runs from 100 ns to 50 ms.
pub fn Settings.time_per_division(self) -> Int {
  claim result
    == [
      100, 200, 500, 1000, 2000, 5000, 10_000, 20_000, 50_000, 100_000, 200_000, 500_000, 1_000_000,
      2_000_000, 5_000_000, 10_000_000, 20_000_000, 50_000_000,
    ][@time_step]

  one_two_five[@time_step] * 100
}

pub fn Settings.sample_interval(self) -> Int { @time_per_division() / samples_per_division }

pub fn Settings.time_across(self, points: Int) -> Int {
  points * @time_per_division() / points_per_division
}

pub fn Settings.volts_across(self, points: Int) -> Int {
  points * @volts_per_division() / points_per_division
}

pub fn Settings.ground_height(self) -> Int { @position * points_per_division / clicks_per_division }

pub fn Settings.level_height(self) -> Int {
  @ground_height() + @level * points_per_division / @sensitivity()
}

pub fn Settings.shown_level(self) -> Int { @level * @multiplier.factor }

pub fn Settings.delay_per_click(self) -> Int { @time_per_division() / 2 }

// The time from the trigger to the grid's left edge.
pub fn Settings.delay_time(self) -> Int {
  match @delay {
    :before(clicks) => -clicks * @delay_per_click()
    :after(time) => time
  }
}

// The time from the trigger to this place across the screen.
pub fn Settings.time_at(self, place: Int) -> Int { @delay_time() + @time_across(place) }

// Where the trigger is across the screen, which may be far off to the left.
pub fn Settings.trigger_place(self) -> Int {
  -@delay_time() * points_per_division / @time_per_division()
}

// Settings with these scales, which have to be ones that the knobs have.
pub fn scales(sensitivity: Int, time_per_division: Int) -> Settings {
  var settings = Settings { volts_step: 0, time_step: 0 }
  while settings.sensitivity() != sensitivity { settings.volts_step += 1 }
  while settings.time_per_division() != time_per_division { settings.time_step += 1 }
  settings
}
