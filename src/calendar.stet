// The depot's date, by its own time zone.
import time { Date }
import zone { Zone }

pub fn today_in(time_zone: Zone) -> Date { time_zone.to_local(Clock.now()).date }
