// The settings that differ from one tower to another. The comments on the fields are --help.
import cli
import ./inlets { Height, Inlets }
import ./outcomes { Velocity }
import ./periods { UtcOffset }

// Gas samples are kept this long past the end of their half hour.
pub const longest_delay = 30s

pub type Rate = Int where 1 <= it <= 50
pub type Pressure = F64 where 50.0 <= it <= 110.0
pub type Settle = Duration where it >= 2s, "has to be at least 2s"
pub type Threshold = Velocity where 0 < it <= 2

pub data Site {
  rate: Rate = 10,  // samples a second, from the slower instrument
  tube_delay: Duration = 5s,  // how long gas should take along the tube
  delay_margin: Duration = 5s,  // how far to search on either side of that
  still_below: Threshold = 0.2,  // air is still under this friction velocity, in m/s
  pressure: Pressure = 100.0,  // of the air at the tower, in kPa
  settle: Settle = 2m,  // how long to wait for stragglers before closing a half hour or a mark
  utc_offset: UtcOffset = -4,  // hours from UTC to the local time of reports
  profile_heights: Inlets? = none,  // of the profile's inlets, in metres, as in 2,10,30,40
}
  where tube_delay >= 0s and delay_margin >= 1s and tube_delay + delay_margin <= longest_delay,
    "--delay-margin has to be at least 1s, and with --tube-delay at most 30s"

pub Site is cli.Cli

// This is empty if the site has no profile.
pub fn Site.heights(self) -> List<Height> { @profile_heights?.heights else [] }

pub fn Site.interval(self) -> Duration { 1s / @rate }

// How far apart the corrected times in a pair may be. It's a little over half an interval, or two
// instruments that are half a beat apart would lose pairs to jitter.
pub fn Site.reach(self) -> Duration { @interval() * 6 / 10 }
