// Arithmetic that both reports share.
import sorted

pub fn median(values: [F64]) -> F64? { (try sorted.quantiles(values, [0.5]))[0] }

// The value once it has been rounded as the report prints it.
pub fn as_printed(value: F64, places: Int) -> F64 {
  value.to_fixed(places).to_float() else panic("a printed number reads back")
}
