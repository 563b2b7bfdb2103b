// A trial is one site in one year, where several varieties grew in plots side by side.
import ./sites { Site }
import ./varieties { Variety }

// Hundredths of a tonne per hectare, which is how yields are shown, so 845 is 8.45 t/ha.
pub type Yield = u16

// The year of the harvest.
pub type Year = u16

pub const last_sowing_day = 60

// Days after September 20, so the last is November 19.
pub type SowingDay = Int where 0 <= it <= last_sowing_day

// `rain` is what fell in that year, in millimeters. A variety that wasn't grown has no yield.
pub data Trial { site: Site, year: Year, sown: SowingDay, rain: u16, yields: Map<Variety, Yield> }

// Every trial on record.
pub type Archive { pub readonly trials: List<Trial> }
  // A site has one trial in a year. So two varieties grew at the same site in the same year just
  // when they're in the same trial, and no harvest can be counted twice.
  claim every later in 0..@trials.size {
    every earlier in 0..later {
      @trials[earlier].site != @trials[later].site or @trials[earlier].year != @trials[later].year
    }
  }

pub type AlreadyRecorded {}

pub fn Archive.new() -> Archive { Archive { trials: [] } }

pub fn Archive.record(edit self, trial: Trial) {
  claim fails == (old @trials).any(other => other.site == trial.site and other.year == trial.year)
  claim @trials == if succeeds { old @trials + [trial] } else { old @trials }

  if @trials.any(other => other.site == trial.site and other.year == trial.year) {
    fail AlreadyRecorded {}
  }

  @trials.push(trial)
}
