import ./helpers { dec, nov, shut, weekends }

fn closed_in_november(closed: ClosedDays) -> List<Int> {
  List.filled_by(30, i => i + 1).filter(day => closed.has(nov(day)))
}

expect closed_in_november(ClosedDays.always_open()).is_empty()
expect closed_in_november(weekends()) == [1, 7, 8, 14, 15, 21, 22, 28, 29]
expect closed_in_november(shut([(nov(26), nov(28)), (nov(28), nov(29))])) == [26, 27, 28, 29]

expect ClosedDays(Weekday.all, []) fails Refusal.never_open
expect ClosedDays(Weekday.all[1..], []).weekdays.size == 6
expect Closure(nov(27), nov(26)) fails Refusal.backward
expect Closure(nov(26), nov(26)).last == nov(26)
expect Closure(dec(1), dec(61)) fails Refusal.too_long
expect Closure(dec(1), dec(60)).last == dec(60)

test "order and repeats make no difference" {
  expect ClosedDays([:sunday, :saturday, :sunday], []) == weekends()
  expect shut([(5, 9), (1, 2), (5, 6), (1, 2)]) == shut([(1, 2), (5, 6), (5, 9)])
}

test "saved closed days that break the rules aren't read" {
  good = `{"weekdays":["monday","tuesday","wednesday","thursday","friday","saturday"],"closures":[{"first":1,"last":60}]}`
  expect json.try_decode<ClosedDays>(good) is not none
  expect json.try_decode<ClosedDays>(good.replace(`"saturday"`, `"saturday","sunday"`)) is none
  expect json.try_decode<ClosedDays>(good.replace("60", each("0", "61"))) is none
}
