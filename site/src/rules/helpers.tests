import ./calendar { Day }
import ./logbook { Edition, Figure }

// Each figure is a day and its count.
pub fn edition(morning: Day, figures: [(Int, Int)]) -> Edition {
  Edition { morning, figures: figures.map(((day, count)) => Figure { day, count }) }
}
