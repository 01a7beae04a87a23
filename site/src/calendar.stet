// The device's date. It's a port so that a test can move it, as a sleep does, with no timer
// running.
import time { Date }

pub port Calendar {
  today() -> Date
}

pub data DeviceCalendar {}

pub DeviceCalendar is Calendar {
  // `locale.local_date` can lag behind a device that has woken in another time zone.
  fn today(self) -> Date { time.date(Clock.now() + 1m * Window.utc_offset_minutes()) }
}
