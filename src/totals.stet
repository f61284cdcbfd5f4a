// Adds up half hours. Only this module can make a Total, and its fields are the columns that a
// researcher reads, so no total leaves without its label.
import csv
import time
import ./entries { Part, Uptake, uptake_of }
import ./protocol { Days }

pub type Label = measured | includes_filled | incomplete

pub type Total {
  pub readonly first: time.Date,
  pub readonly last: time.Date,
  pub readonly label: Label,
  pub readonly uptake: Uptake?,
  pub readonly measured_uptake: Uptake,
  pub readonly filled_uptake: Uptake,
  pub readonly measured: Size,
  pub readonly poor: Size,  // These are among the filled and the missing.
  pub readonly filled: Size,
  pub readonly missing: Size,
  pub readonly pending: Size,
}

pub Total is csv.Csv

pub fn add_up(days: Days, all: [Part]) -> Total {
  // **Labels.** A total says how many half hours were filled in, and what they contributed.
  claim result.filled == all.count(part => part.value is :filled(_))
  claim result.filled_uptake == all.sum(part => filled_part(part))
  claim result.measured == all.count(part => part.value is :measured(_))
  claim result.measured_uptake == all.sum(part => measured_part(part))
  claim result.poor == all.count(part => part.is_poor)
  claim result.missing == all.count(part => part.value is :missing)
  claim result.pending == all.count(part => part.value is :pending)
  claim result.measured + result.filled + result.missing + result.pending == all.size
  claim result.first == days.first and result.last == days.last

  // An estimate is never passed off as a measurement.
  claim (result.label is :measured) == every part in all { part.value is :measured(_) }

  // **Gaps.** Gaps are mostly at night, so a sum that skipped them would flatter the forest.
  claim (result.uptake is none) == any part in all { part.value is :missing | :pending }
  claim (result.label is :incomplete) == (result.uptake is none)
  claim if result.uptake is some(sum) { sum == result.measured_uptake + result.filled_uptake }

  var measured = 0, poor = 0, filled = 0, missing = 0, pending = 0
  var measured_uptake: Uptake = 0, filled_uptake: Uptake = 0
  for part in all {
    if part.is_poor { poor += 1 }
    match part.value {
      :measured(flux) => {
        measured += 1
        measured_uptake += uptake_of(flux)
      }
      :filled(estimate) => {
        filled += 1
        filled_uptake += uptake_of(estimate.flux)
      }
      :missing => missing += 1
      :pending => pending += 1
    }
  }

  label = label_for(filled, missing + pending)
  Total {
    first: days.first,
    last: days.last,
    label,
    uptake: if label is :incomplete { none } else { measured_uptake + filled_uptake },
    measured_uptake,
    filled_uptake,
    measured,
    poor,
    filled,
    missing,
    pending,
  }
}

table label_for(filled: Int, unknown: Int) -> Label {
  0 | 0 => :measured
  _ | 0 => :includes_filled
  _ | _ => :incomplete
}

pub spec fn measured_part(part: Part) -> Uptake {
  if part.value is :measured(flux) { uptake_of(flux) } else { 0 }
}

pub spec fn filled_part(part: Part) -> Uptake {
  if part.value is :filled(estimate) { uptake_of(estimate.flux) } else { 0 }
}
