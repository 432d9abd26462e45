import locale
import ../rules/calendar { Day }

// This is for showing, and may be a minute behind. To date a change, call `catch_up`.
pub var today = read_clock()

fn read_clock() -> Day {
  date = locale.local_date(Clock.now()) else panic("the device's clock is outside the calendar")
  date.day_number()
}

// Brings `today` up to date, and returns it.
pub fn catch_up() -> Day {
  @today = read_clock()
  @today
}

// A newsroom leaves its tabs open overnight.
task watch_for_midnight {
  loop {
    await sleep(1m)
    _ = catch_up()
  }
}
