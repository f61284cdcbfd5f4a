// The columns that PERIODS and NET PERIODS have in common, which the other tables are made from.
import ./entries { Part, Uptake }
import ./quality { Grade }

pub type Status = measured | filled | missing | pending

// The hour and the minute at which a half hour begins. `index` counts them from some midnight.
pub fn time_of_day(index: Size, separator: Str) -> Text {
  "{(index % 48 / 2).zero_pad(2)}{separator}{(30 * (index % 2)).zero_pad(2)}"
}

// The cells that a researcher adds up, in either PERIODS or NET PERIODS.
pub spec data Summary { status: Status, uptake: Uptake?, grade: Grade? }

// Whether a row is what a total takes it for.
pub spec fn counts_as(row: Summary, part: Part) -> Bool {
  (row.grade is some(:poor)) == part.is_poor and match part.value {
    :measured(flux) => row.status is :measured and row.uptake == entries.uptake_of(flux)
    :filled(estimate) => row.status is :filled and row.uptake == entries.uptake_of(estimate.flux)
    :missing => row.status is :missing and row.uptake is none
    :pending => row.status is :pending and row.uptake is none
  }
}
