// A made-up log of storm damage claims. One storm has come and gone. A second has just struck, and
// the reporting delay makes it look like a dip.
import random
import ./calendar { Day }
import ./logbook { Count, Edition, Figure, Logbook, max_count }

pub const name = "Storm damage claims"

const day_count = 48
const days_in_bulletin = 21
const shares_by_age = [0.0, 0.24, 0.46, 0.66, 0.81, 0.91, 0.965, 0.99, 1.0]

data Storm { onset: Int, peak: F64 }

const storms = [Storm { onset: 19, peak: 230.0 }, Storm { onset: 45, peak: 120.0 }]
const storm_shape = [0.3, 0.75, 1.0, 0.92, 0.74, 0.55, 0.38, 0.24, 0.14, 0.06]

// The log ends yesterday, which leaves this morning's bulletin for the visitor to enter.
pub fn log_before(today: Day) -> Logbook {
  first_day = today - day_count - 1
  var log = Logbook()
  for morning in first_day + 1..today { _ = log.add(bulletin(first_day, morning)) }

  log
}

pub fn bulletin_for(made_on: Day, today: Day) -> Edition {
  bulletin(made_on - day_count - 1, today)
}

fn bulletin(first_day: Day, morning: Day) -> Edition {
  var figures = List<Figure>()
  for day in max(first_day, morning - days_in_bulletin)..morning {
    figures.push(Figure { day, count: count_at(day - first_day, morning - day) })
  }

  Edition { morning, figures }
}

fn count_at(index: Int, age: Int) -> Count {
  var rng = random.stream(11, index)
  from_storms = storms.sum(storm => storm.peak * (storm_shape.get(index - storm.onset) else 0.0))
  total = (200.0 + from_storms) * (0.93 + 0.14 * rng.float())
  slowness = 0.85 + 0.3 * rng.float()
  share = (shares_by_age.get(age) else 1.0).pow(slowness)
  (total * share).round().to_int_clamped(0, max_count)
}
