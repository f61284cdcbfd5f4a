// Adds up half hours. Only this module can make a Total, and its fields are the columns that a
// researcher reads, so no total leaves without its label.
import csv
import time
import ./entries { Entry, Uptake, uptake_of }
import ./protocol { Days }

pub type Label = measured | includes_filled | incomplete

pub type Total {
  pub readonly first: time.Date,
  pub readonly last: time.Date,
  pub readonly label: Label,
  pub readonly uptake: Uptake?,
  pub readonly measured_uptake: Uptake,
  pub readonly filled_uptake: Uptake,
  pub readonly measured: Size,
  pub readonly poor: Size,  // These are among the filled and the missing.
  pub readonly filled: Size,
  pub readonly missing: Size,
  pub readonly pending: Size,
}

pub Total is csv.Csv

pub fn add_up(days: Days, all: [Entry]) -> Total {
  // **Labels.** A total says how many half hours were filled in, and what they contributed.
  claim result.filled == all.count(entry => entry is :filled(_, _))
  claim result.filled_uptake == all.sum(entry => filled_part(entry))
  claim result.measured == all.count(entry => entry is :measured(_))
  claim result.measured_uptake == all.sum(entry => measured_part(entry))
  claim result.poor == all.count(entry => is_poor(entry))
  claim result.missing == all.count(entry => entry is :missing(_))
  claim result.pending == all.count(entry => entry is :pending)
  claim result.measured + result.filled + result.missing + result.pending == all.size
  claim result.first == days.first and result.last == days.last

  // An estimate is never passed off as a measurement.
  claim (result.label is :measured) == every entry in all { entry is :measured(_) }

  // **Gaps.** Gaps are mostly at night, so a sum that skipped them would flatter the forest.
  claim (result.uptake is none) == any entry in all { entry is :missing(_) | :pending }
  claim (result.label is :incomplete) == (result.uptake is none)
  claim if result.uptake is some(sum) { sum == result.measured_uptake + result.filled_uptake }

  var measured = 0, poor = 0, filled = 0, missing = 0, pending = 0
  var measured_uptake: Uptake = 0, filled_uptake: Uptake = 0
  for entry in all {
    if entry is :filled(:poor(_), _) | :missing(:poor(_)) { poor += 1 }
    match entry {
      :measured(measurement) => {
        measured += 1
        measured_uptake += uptake_of(measurement.findings.flux)
      }
      :filled(_, estimate) => {
        filled += 1
        filled_uptake += uptake_of(estimate.flux)
      }
      :missing(_) => missing += 1
      :pending => pending += 1
    }
  }

  label = label_for(filled, missing + pending)
  Total {
    first: days.first,
    last: days.last,
    label,
    uptake: if label is :incomplete { none } else { measured_uptake + filled_uptake },
    measured_uptake,
    filled_uptake,
    measured,
    poor,
    filled,
    missing,
    pending,
  }
}

table label_for(filled: Int, unknown: Int) -> Label {
  0 | 0 => :measured
  _ | 0 => :includes_filled
  _ | _ => :incomplete
}

pub spec fn measured_part(entry: Entry) -> Uptake {
  if entry is :measured(measurement) { uptake_of(measurement.findings.flux) } else { 0 }
}

pub spec fn filled_part(entry: Entry) -> Uptake {
  if entry is :filled(_, estimate) { uptake_of(estimate.flux) } else { 0 }
}

pub spec fn is_poor(entry: Entry) -> Bool {
  entry is :filled(reason, _) | :missing(reason) and reason is :poor(_)
}
