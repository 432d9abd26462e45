test "the likely range is right only for a firm count within both its ends" {
  estimate = Estimate { low: 90, likely: 100, high: 120 }
  checks = [89, 90, 120, 121].map(firm => Check { day: firm, first: 40, estimate, firm })
  expect summary(checks)
    == "First estimates missed the firm count by 16 on average, and first figures by 65. The likely range was right for 2 of 4."
}
