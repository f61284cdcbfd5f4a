// The plan for memory. A backlog stays in memory until its half hours close, and closing one takes
// more, so a backlog has to be stopped while there's still enough to close and to answer.
//
// There are two limits to stay under. What's saved may grow to 70% of the memory, and the runtime
// stops requests and isolated work at 75%. With 128 MB, those are 90 MB and 96 MB.
import runtime
import server/config

// ## Taking samples and readings

pub type Room = for_all | for_samples | for_open_periods | for_nothing

// What an arrival needs room for. A sample either opens a half hour or adds to one that's open.
pub type Need = reading | new_period | open_period

// As memory fills, readings are refused first, so that they can't take all of the samples' room.
// The last of it is for finishing the half hours that are open, which couldn't close otherwise.
pub table takes(room: Room, need: Need) -> Bool {
  :for_all          | _                           => true
  :for_samples      | :new_period or :open_period => true
  :for_open_periods | :open_period                => true
  _                 | _                           => false
}

// Each need is refused this many MB short of the 70%.
table margin_for(need: Need) -> Int {
  // With the 6 MB up to 75%, that's enough to close a half hour of 50 samples a second, which takes
  // 23 MB, or to answer the longest report.
  :open_period => 20

  // The 12 MB more are enough to finish a half hour of 100 samples a second, the fullest there is.
  :new_period  => 32

  // The 8 MB more hold about three hours at 10 samples a second, however many readings there are.
  :reading     => 40
}

// The margins are for a limit of this many MB or more, and shrink with a smaller one.
const full_margins_from = 128

pub fn left() -> Room {
  full = full_margins_from << 20
  limit = min(runtime.read(:memory_limit) else full, full)
  if has_margin_for(:reading, limit) { return :for_all }
  if has_margin_for(:new_period, limit) { return :for_samples }
  if has_margin_for(:open_period, limit) { :for_open_periods } else { :for_nothing }
}

fn has_margin_for(need: Need, limit: Int) -> Bool {
  config.has_memory_for_growth(limit * margin_for(need) / full_margins_from)
}

// ## Closing

// Closing a large half hour was measured to take about 115 bytes for each of its samples.
const memory_per_sample = 128

// Past 75%, only closing can free any memory. So it may use the rest, up to the limit itself.
pub fn is_enough_to_close(sample_count: Size) -> Bool {
  limit = runtime.read(:memory_limit) else return true
  runtime.read(:memory) is some(used) and used + sample_count * memory_per_sample <= limit
}

// ## Answering

// The largest report is a year's EXPORT, which was measured to take about 13 MB.
const largest_report_memory = 16 << 20

// A report that's this short takes under 1 MB, so it's answered even when a backlog has left none
// to reserve. A backlog's 7 days touch this many dates.
const max_small_report_days = 8

// The bytes to reserve before a report is made, or none if it needn't wait for any.
pub fn to_reserve_for_report(day_count: Int) -> Int? {
  if day_count > max_small_report_days { largest_report_memory } else { none }
}
