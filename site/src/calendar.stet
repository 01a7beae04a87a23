// Today's date, as the device has it.
import time { Date }

pub var today = Calendar.today()

// Evidence goes on aging in a tab that's left open. No event says that the device has woken, and a
// timer that's set for midnight would stop while it slept, so this keeps asking.
task follow_calendar {
  loop {
    await sleep(1s)
    @today = Calendar.today()
  }
}

// It's a port so that a test can move the date, as a sleep does, with no timer running.
pub port Calendar {
  today() -> Date
}

pub data DeviceCalendar {}

pub DeviceCalendar is Calendar {
  // `locale.local_date` can lag behind a device that has woken in another time zone.
  fn today(self) -> Date { time.date(Clock.now() + 1m * Window.utc_offset_minutes()) }
}
