import locale
import ../rules/calendar { Day }

pub var today = read_clock()

fn read_clock() -> Day {
  date = locale.local_date(Clock.now()) else panic("the device's clock is outside the calendar")
  date.day_number()
}

pub fn catch_up() { @today = read_clock() }

// A newsroom leaves its tabs open overnight.
task watch_for_midnight {
  loop {
    await sleep(1m)
    catch_up()
  }
}
