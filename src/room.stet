// How much of the memory is left for a backlog. Some is always kept free, since it takes memory to
// close a half hour, and closing is what makes room.
import runtime
import server/config

// As memory fills, readings are refused first, so that they can't take all of the samples' room.
// The last of it is for finishing the half hours that are open, which couldn't close otherwise.
pub type Room = for_all | for_samples | for_open_periods | for_nothing

pub fn Room.takes_reading(self) -> Bool { self is :for_all }

pub table takes_sample(room: Room, is_period_open: Bool) -> Bool {
  :for_all or :for_samples | _    => true
  :for_open_periods        | true => true
  _                        | _    => false
}

// The margins below are for a limit of 128 MB or more, and shrink with a smaller one.
const full_margins_from = 128 << 20

pub fn left() -> Room {
  limit = min(runtime.read(:memory_limit) else full_margins_from, full_margins_from)
  if config.has_memory_for_growth(limit * 40 / 128) { return :for_all }
  if config.has_memory_for_growth(limit * 32 / 128) { return :for_samples }
  if config.has_memory_for_growth(limit * 20 / 128) { :for_open_periods } else { :for_nothing }
}

// Whether the process could use this much more for a moment, and stay within its limit.
pub fn can_spare(bytes: Int) -> Bool {
  limit = runtime.read(:memory_limit) else return true
  runtime.read(:memory) is some(used) and used + bytes <= limit
}
