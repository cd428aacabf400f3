import ./days { worked }
import ./years

test "a run goes over a weekend and a holiday, but not over a working day or another answer" {
  var calendar = years.dates_in(2026).map(date => Day { date })
  calendar[4].holiday = "Monday the 5th"
  for day in [1, 2, 6, 8] { calendar[day - 1].exception = worked(:france) }
  calendar[8].exception = worked(:spain)
  found = of(calendar, day => day.exception)
  expect found.map(
    ((run, entry)) => "{run.first.day}-{run.last.day} {run.dates.size} {entry.status.code()}"
  ) == ["1-6 3 FR", "8-8 1 FR", "9-9 1 ES"]
}
