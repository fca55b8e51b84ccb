import system
import time { Date }
import zone

// The date in the user's time zone. It fails if the machine doesn't know that zone.
pub fn today() -> Date { zone.local(system.time_zone()).to_local(Clock.now()).date }
