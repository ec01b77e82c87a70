// What differs from one model of machine to another, and so can be set on the command line.

pub type Amount = F64 where 0.001 <= it <= 1000.0, "must be from 0.001 to 1000"

pub data Machine {
  ml_per_pulse: Amount = 0.5,
  free_flow: Amount = 4.5,       // From this many ml/s up, there is no coffee in the water's way.
  blind_ml: Amount = 25.0,       // A head takes in at most this much when its outlet is blocked.
  longest_soak: Duration = 10s,  // This limits only a soak for which the valve closes.
  long_idle: Duration = 10m,
}

pub fn Machine.ml(self, pulses: Int) -> F64 { F64(pulses) * @ml_per_pulse }

// A dry puck soaks up about as much again as the basket holds.
pub fn Machine.dry_puck_ml(self) -> F64 { 2.0 * @blind_ml }

// The length must be above zero.
pub fn Machine.ml_per_second(self, pulses: Int, length: Duration) -> F64 {
  @ml(pulses) / length.float_seconds()
}
