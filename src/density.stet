// How much air there is in a given volume, by the ideal gas law.

const gas_constant = 8.314462  // J/mol/K
const zero_celsius = 273.15    // K

pub fn moles_per_cubic_meter(kilopascals: F64, celsius: F64) -> F64 {
  1000.0 * kilopascals / (gas_constant * (celsius + zero_celsius))
}
