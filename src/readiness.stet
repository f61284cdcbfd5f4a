// What an open half hour or an open mark has had so far, and when that makes it ready to close.
import ./coverage { Coverage }
import ./inlets { Height }
import ./marks { Mark }
import ./periods { Period }
import ./site { longest_delay, Site }

// A half hour with too few samples stays open this long, in case the rest were only held up. So
// does a mark that lacks a height.
const backlog_wait = 24h

// How long either has to go without anything new.
fn wait_before_closing(is_lacking: Bool, site: Site) -> Duration {
  if is_lacking { max(site.settle, backlog_wait) } else { site.settle }
}

// `shortfall` is set once the samples so far have been found to be too few.
pub data PeriodProgress { sample_count: Size, last_arrival: Moment, shortfall: Coverage? = none }

pub fn PeriodProgress.is_ready(self, period: Period, now: Moment, site: Site) -> Bool {
  now >= @quiet_from(period) + wait_before_closing(@shortfall is not none, site)
}

// The wait doesn't start until the half hour's last gas has had time to leave the tube.
fn PeriodProgress.quiet_from(self, period: Period) -> Moment {
  max(period.end() + longest_delay, @last_arrival)
}

pub data MarkProgress { heights: List<Height>, last_arrival: Moment }

pub fn MarkProgress.is_ready(self, mark: Mark, now: Moment, site: Site) -> Bool {
  now >= @quiet_from(mark) + wait_before_closing(not @is_complete(site.heights()), site)
}

// The wait doesn't start until the mark's five minutes are over.
pub fn MarkProgress.quiet_from(self, mark: Mark) -> Moment { max(mark.end(), @last_arrival) }

// A site with no heights can't have a profile, so its marks are never complete.
pub fn MarkProgress.is_complete(self, heights: [Height]) -> Bool {
  not heights.is_empty() and heights.all(height => @heights.has(height))
}
