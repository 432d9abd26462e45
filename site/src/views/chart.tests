import test_tabs { BrowserTab, css }
import ../rules/helpers { nov, weekends }
import ../rules/offices { uneven_office, weekday_office }
import ../steps { charted, open_log }

with test_tabs

// The counts at the bottom and the top of a shape, measured against the drawn axis of 0 to 200.
fn measured(tab: BrowserTab, selector: Str) -> (Int, Int) {
  grid = tab.bounding_boxes(css("#chart .grid")).map(line => line.y + line.height / 2.0)
  per_pixel = 200.0 / (grid[0] - grid[4])
  shape = tab.bounding_box(css("#chart {selector}"))
  ends = [shape.y + shape.height, shape.y].map(
    y => ((grid[0] - y) * per_pixel).round().to_int_clamped(-999, 999)
  )
  (ends[0], ends[1])
}

test "bars are as tall as their reported counts, and estimates are hatched above them" {
  tab = open_log(uneven_office())
  tab.resize(1280, 1000)
  expect tab.texts(css(".count-label")) == ["0", "50", "100", "150", "200"]
  expect tab.texts(css(".day-label"))[..2] == ["Jan 4", "Jan 11"]
  expect tab.texts(css(".zone-label")) == ["Last firm day: Jan 18"]
  expect tab.count(css("#chart .ink-firm")) == 18 and tab.count(css("#chart .ink-estimate")) == 2
  expect measured(tab, ".day:nth-of-type(18) .ink-firm") == (0, 96)
  expect measured(tab, ".day:nth-of-type(20) .ink-incomplete") == (0, 60)
  expect measured(tab, ".day:nth-of-type(20) .ink-estimate") == (60, 150)
  expect measured(tab, ".day:nth-of-type(20) .ink-range") == (120, 200)
  expect measured(tab, ".level") == (99, 99)
  expect tab.attribute(css(".day:nth-of-type(20) .ink-estimate"), "fill") == "url(#hatching)"
  expect tab.attribute(css("#chart pattern"), "id") == "hatching"
  expect tab.attribute(css(".day:nth-of-type(20) .ink-estimate"), "stroke-dasharray") == "3 2"
  expect charted(tab).last() == "Wed, Jan 20: 60 reported, estimated to settle near 150"

  columns = tab.bounding_boxes(css(".backdrop"))
  label = tab.bounding_boxes(css(".day-label"))[0]
  expect columns[3].x < label.x + label.width / 2.0 < columns[4].x
  expect (tab.bounding_box(css(".zone")).x - columns[18].x).abs() < 1.0
}

test "closed dates are shaded past both ends of the axis, and have their own average" {
  tab = open_log(weekday_office(nov(24), weekend_total: 80), changes: [(nov(24), weekends())])
  tab.resize(1280, 1000)
  expect tab.texts(css(".legend li")).last() == "Office closed"

  // The chart begins on Tuesday, October 6.
  (columns, shading) =
    (tab.bounding_boxes(css(".backdrop")), tab.bounding_boxes(css("#chart .shading")))
  expect shading.size == 14
  for i, wash in shading {
    column = columns[4 + i / 2 * 7 + i % 2]
    expect (wash.x - column.x).abs() < 1.0 and (wash.width - column.width).abs() < 1.0
    expect wash.y < column.y - 5.0 and wash.y + wash.height > column.y + column.height + 5.0
  }

  expect [5, 4, 3, 2, 1].map(nth => measured(tab, ":nth-last-child({nth} of .level)").0)
    == [200, 80, 200, 80, 200]
  tab.click("Previous morning")
  expect tab.count(css(".shading")) == 0 and not tab.is_visible("Office closed")
}
