// The device's date. It's a port so that a test can move it, as a sleep does, with no timer
// running.
import locale
import time { Date }

pub port Calendar {
  today() -> Date
}

pub data DeviceCalendar {}

pub DeviceCalendar is Calendar {
  fn today(self) -> Date { locale.local_date(Clock.now()) else time.date(Clock.now()) }
}
