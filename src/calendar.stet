// The time, and the editor's date.
import system
import time
import zone

// One reading of the clock. Only `now` makes one, so its two parts always agree.
pub type Now { pub readonly moment: Moment, pub readonly day: time.Date }

pub fn now() -> Now {
  claim if succeeds {
    Clock.now returned result.moment
      and last zone.local returned local
      and local.to_local(result.moment).date == result.day
  }

  local = zone.local(system.time_zone())
  moment = Clock.now()
  Now { moment, day: local.to_local(moment).date }
}
