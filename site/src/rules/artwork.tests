import test_tabs
import ../steps { open_log }
import ./helpers { nov, shut }
import ./offices { thanksgiving, uneven_office, weekday_office }

with test_tabs

test "the downloaded chart keeps estimates hatched, and says which days are firm" {
  tab = open_log(uneven_office())
  tab.click("Download the chart")
  svg = tab.downloads()[0].text()

  // Zero is at y = 430, and a count is 1.5 high. Jan 20 has 60 reported, and an estimate of 150.
  expect svg.contains(
    "stroke-dasharray='none'><rect x='421.0' y='340.0' width='14.3' height='90.0'/>"
  )
  hatched = svg.lines().last_where(line => line.starts_with("<g fill='url(#hatching)'")) else ""
  expect hatched.contains("<rect x='421.0' y='205.0' width='14.3' height='135.0'/>")
  expect svg.contains(`<pattern id="hatching"`)
  expect svg.contains("Figures are firm through Jan 18.")
}

test "a long note is wrapped in the downloaded chart" {
  var editions = thanksgiving(nov(30))
  checked_once = [11, 13, 15, 17, 19].map(day => nov(day))
  for edit saved in editions {
    yesterday = saved.morning - 1
    saved.figures.retain(it => it.day == yesterday or not checked_once.has(it.day))
  }

  tab = open_log(editions)
  tab.click("Download the chart")
  svg = tab.downloads()[0].text()
  expect svg.contains(`viewBox="0 0 1000 528"`)
  expect svg.contains("No figure has</text><text x='30' y='506'>changed since Nov 26.</text>")
}

test "the downloaded chart has shading and its legend just when a date on its axis is closed" {
  tab = open_log(weekday_office(nov(24)), changes: [
    (nov(23), shut([(nov(30), nov(30))])),
    (nov(24), shut([(nov(23), nov(30))])),
  ])
  tab.click("Download the chart")
  tab.click("Previous morning")
  tab.click("Download the chart")
  expect not tab.is_visible("Office closed")
  [shaded, plain] = tab.downloads().map(it => it.text()) else panic("there were two downloads")

  // The last of 49 columns ends at x = 970, and the axis runs from y = 130 to 430.
  expect shaded.contains(
    "'crispEdges'>\n<rect x='951.63' y='112.0' width='18.37' height='327.0'/></g>"
  )
  expect shaded.contains(">Office closed</text>")
  expect not plain.contains("closed")
}
