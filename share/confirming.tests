import ./days { worked }
import ./years

fn date(text: Str) -> Date { Date.parse(text) else never }

fn full_year() -> List<Day> {
  years.dates_in(2026).map(it => Day {
    date: it,
    usual: if years.is_weekend(it) { none } else { some(Status.worked(:luxembourg)) },
  })
}

test "a year can be confirmed from its 1 December, and not in the December before" {
  expect obstacle(full_year(), date(each("2025-12-15", "2026-11-30"))) is some(:too_early)
  expect obstacle(full_year(), date(each("2026-12-01", "2027-01-01", "2090-06-01"))) is none
}

test "someone who has left can confirm on her last day" {
  var calendar = full_year()
  for edit day in calendar {
    if day.date.month > 6 { day.usual = Status.away(:not_employed) }
  }

  expect obstacle(calendar, date("2026-06-29")) is some(:too_early)
  expect obstacle(calendar, date("2026-06-30")) is none
}

test "the year's last weekday counts too" {
  var calendar = full_year()
  calendar[364].usual = none
  expect obstacle(calendar, date("2027-01-08")) is some(:unexplained(1))
}

test "a record only undoes a confirmation if it changes her account" {
  var calendar = full_year()
  calendar[0].exception = worked(:france)
  confirmation = Confirmation { at: Moment.epoch(), account: account_of(calendar) }
  calendar[1].record = worked(:luxembourg)
  expect stage(calendar, confirmation) is :complete
  calendar[0].record = worked(:germany)
  expect stage(calendar, confirmation) is :to_review
  calendar[1].record = worked(:germany)
  expect stage(calendar, confirmation) is :out_of_date
  expect confirmation.changes_in(calendar).map(change => change.date) == [date("2026-01-02")]
}
