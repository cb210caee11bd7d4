// The date on the agent's device. It's a port because a test can't make the page's clock jump.
import locale
import ./rules/days { EnteredDate, nearest_date }

pub port Calendar {
  today() -> EnteredDate
}

pub data DeviceCalendar {}

pub DeviceCalendar is Calendar {
  // A device whose clock is far out gets the nearest date that an order can have.
  fn today(self) -> EnteredDate {
    nearest_date(locale.local_date(Clock.now())?.day_number() else 0)
  }
}

// The date that the screens go by. It may lag, so a step calls `read_today`.
pub var today = Calendar.today()

pub fn read_today() -> ignorable EnteredDate {
  date = Calendar.today()
  @today = date
  date
}

// A parcel can't be marked until the screen has noticed its day, so this looks often.
task follow_calendar {
  loop {
    await sleep(1s)
    read_today()
  }
}
