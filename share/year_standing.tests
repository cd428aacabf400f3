import time { Date }
import ./days { worked }
import ./homes { HomeCountry, home }

// She says Luxembourg for 3 March, and payroll says Spain. Only France can have a limit.
test "a day that may have been abroad goes by the home that she had on that date" {
  calendar = [
    Day {
      date: Date { year: 2026, month: 3, day: 3 },
      exception: worked(:luxembourg),
      record: worked(:spain),
    },
  ]
  (moves, limit, label) = each<(List<(HomeCountry, Str)>, DayCount?, Str)>(
    ([(:france, "2026-03-03")], 34, "Within"),
    ([(:luxembourg, "2020-01-01"), (:belgium, "2026-03-04")], 34, "Within"),
    ([(:belgium, "2020-01-01"), (:france, "2026-03-04")], 34, "No limit"),
    ([(:france, "2026-03-04")], 34, "Home missing"),
    ([(:france, "2020-01-01")], 2, "Close"),
    ([], none, "No limit"),
  )

  homes = Homes { list: moves.map(((country, first)) => home(country, first)) }
  var limits = Map<Country, DayCount>()
  if limit is some(days) { limits[:france] = days }
  by_country = totals.by_country(calendar, homes, limits)
  expect of(by_country, calendar, homes, limits).label == label
}
