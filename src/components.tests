// Lets a test do the same to each of the wind's three speeds.
import ./samples { Wind }

pub type Component = u | v | w

pub fn Component.of(self, wind: Wind) -> F64 {
  match self {
    :u => wind.u
    :v => wind.v
    :w => wind.w
  }
}

pub fn Component.set(self, edit wind: Wind, speed: F64) {
  match self {
    :u => wind.u = speed
    :v => wind.v = speed
    :w => wind.w = speed
  }
}
