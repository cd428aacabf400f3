test "2026 has eleven holidays" {
  dates = in_year(2026).keys().sorted().map(date => "{date.day}/{date.month}")
  expect dates.join(" ") == "1/1 6/4 1/5 9/5 14/5 25/5 23/6 15/8 1/11 25/12 26/12"
}

test "two holidays can share a date, and Europe Day began in 2019" {
  expect in_year(2024).size == 10
  expect in_year(2024).get(Date { year: 2024, month: 5, day: 9 }) == "Europe Day"
  expect in_year(2018).size == 10 and in_year(2019).size == 11
}

test "Easter is where Meeus's method puts it, in every year" {
  year: Year = each(2000..=2099)
  (golden, century, rest) = (year % 19, year / 100, year % 100)
  moon = (19 * golden + century - century / 4 - (century - (century + 8) / 25 + 1) / 3 + 15) % 30
  week = (32 + 2 * (century % 4) + 2 * (rest / 4) - moon - rest % 4) % 7
  days = moon + week - 7 * ((golden + 11 * moon + 22 * week) / 451) + 114
  expect Date.of(year, days / 31, days % 31 + 1) == easter(year)
}
