import test_tabs { wait }

with Calendar = FakeCalendar {}

pub shared type FakeCalendar { pub day: Date = Date { year: 2027, month: 3, day: 1 } }

pub FakeCalendar is Calendar {
  fn today(self) -> Date { @day }
}

fn FakeCalendar.skip_days(edit self, days: Int) {
  @day = @day.plus_days(days) else panic("no such day")
}

// The device sleeps for that many days, and then the page has two seconds to notice.
pub fn sleep_for_days(days: Int) {
  Calendar.skip_days(days)
  wait(2s)
}
