// Events that make no sense together, and the times between them, for generated jumbles.

pub table Noise | words: Str {
  pump_on       | "pump on"
  pump_off      | "pump off"
  open_head     | "valve head1 open"
  close_head    | "valve head1 closed"
  drip          | "flow head1 4"
  gush          | "flow head1 60"
  other_head    | "flow head2 7"
  open_refill   | "valve refill open"
  close_refill  | "valve refill closed"
  hot           | "temp boiler 124"
  cool          | "temp boiler 119"
}

pub table Gap | seconds: F64 {
  same_time   | 0.0
  instant     | 0.001
  short       | 0.5
  long        | 6.0
}
