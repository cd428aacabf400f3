import ./years

type DayOfYear = Int where 0 <= it <= 364

fn date_of(day: DayOfYear) -> Date { years.first_day(2026).plus_days(day) else never }

fn stretch_of(a: DayOfYear, b: DayOfYear, week: Week) -> Stretch {
  Stretch { first: date_of(min(a, b)), last: date_of(max(a, b)), week }
}

test "a stretch in the middle of another splits it" {
  var weeks = UsualWeeks {}
  weeks.add(stretch_of(0, 364, [some(:worked(:luxembourg)); 5]))
  weeks.add(stretch_of(181, 242, [some(:worked(:france)); 5]))
  expect weeks.stretches.map(it => "{it.first} {it.last}")
    == ["2026-01-01 2026-06-30", "2026-07-01 2026-08-31", "2026-09-01 2026-12-31"]

  weeks.remove(date_of(181))
  expect weeks.status_on(date_of(180)) == some(:worked(:luxembourg))
  expect weeks.status_on(date_of(181)) is none
}

test "each date has the last week that was given for it" (
  given: List<(DayOfYear, DayOfYear, Week)>,
) {
  var weeks = UsualWeeks {}, painted = List<Status?>.filled(365, none)
  for (a, b, week) in given {
    weeks.add(stretch_of(a, b, week))
    for day in min(a, b)..=max(a, b) {
      weekday = (day + 3) % 7  // 2026 begins on a Thursday.
      painted[day] = if weekday < 5 { week[weekday] } else { none }
    }
  }

  expect years.dates_in(2026).map(date => weeks.status_on(date)) == painted

  // The page lists them as they're kept.
  for i in 1..weeks.stretches.size {
    expect weeks.stretches[i - 1].last < weeks.stretches[i].first
  }
}
