import ./days { worked }

fn standing_of(counted: Size, disputed: Size, limit: DayCount?) -> Standing {
  none_there = Count { days: 0, disputed: 0, declared: 0 }
  Total {
    country: :france,
    worked: none_there,
    counted: Count { days: counted, disputed, declared: 0 },
    limit,
  }.standing()
}

expect standing_of(28, 0, 34) is :within
expect standing_of(29, 0, 34) is :close
expect standing_of(33, 1, 34) is :close
expect standing_of(33, 2, 34) is :over_if_disputed
expect standing_of(34, 0, 34) is :close
expect standing_of(35, 0, 34) is :over
expect standing_of(0, 0, 0) is :within
expect standing_of(1, 0, 0) is :over
expect standing_of(200, 0, none) is :unlimited

fn march(day: time.Day) -> Date { Date { year: 2026, month: 3, day } }

test "a day in dispute is held for both countries, and counted for neither" {
  calendar = [
    Day { date: march(2), usual: Status.worked(:france) },
    Day { date: march(3), exception: worked(:france), record: worked(:spain) },
    Day { date: march(4), usual: Status.worked(:italy), record: worked(:france) },
    Day { date: march(5), usual: Status.worked(:luxembourg) },
    Day { date: march(7), exception: worked(:france) },
  ]

  var limits = Map<Country, DayCount>()
  limits[:france] = 1
  limits[:belgium] = 34
  totals = by_country(calendar, Homes {}, limits)
  expect totals.map(
    it => "{it.country.code} {it.worked.days}+{it.worked.disputed} ({it.worked.declared})"
  ) == ["LU 1+0 (1)", "BE 0+0 (0)", "FR 3+1 (4)", "ES 0+1 (0)"]
  expect days_abroad(calendar) == 4
  expect crossing_date(calendar, Homes {}, totals[2]) == march(4)
  expect crossing_date(calendar, Homes {}, totals[1]) is none
}
