// The values that every rules file can use.
import ./history { Slot }

pub type Builtin =
  | inflow
  | storage
  | capacity
  | volume_per_flow
  | year
  | month
  | day
  | weekday
  | season_day
  | release
  | end_storage
  | spill

// They take the first slots.
pub fn Builtin.slot(self) -> Slot { Int(self) }
