import ./days { worked }
import ./runs
import ./statuses { Status }
import ./years

// 3 January 2026 is a Saturday.
test "a weekend that's chosen by itself is meant in full, even if one of its days has an answer" {
  var calendar = years.dates_in(2026).map(date => Day { date })
  calendar[each(2, 3)].exception = worked(:france)
  weekend = Span { first: calendar[2].date, last: calendar[3].date }
  expect Choice { span: weekend }.plan(calendar, :employee, weekend).to_save.size == 2
}

// Thursday 30 April to Wednesday 6 May 2026, of which the Friday is a holiday. The bits of
// `off` give the weekdays that she has off, and the digits of `answers`, in base 3, her exceptions.
fn around_may_day(off: Int, answers: Int) -> List<Day> {
  dates = Date { year: 2026, month: 4, day: 30 }.through(Date { year: 2026, month: 5, day: 6 })
  choices: List<Entry?> = [none, worked(:france), Entry { status: :away(:sick) }]
  List.filled_by(dates.size, i => Day {
    date: dates[i],
    usual: if (off >> (dates[i].weekday() - 1)) % 2 == 1 {
      some(Status.away(:day_off))
    } else {
      none
    },
    holiday: if i == 1 { some("Labour Day") } else { none },
    exception: choices[answers / 3.pow(i) % 3],
  })
}

test "opening any line edits just the days that it has, whichever days she has off" {
  off = each(0..32)
  for answers in 0..3.pow(7) {
    calendar = around_may_day(off, answers)
    for (run, entry) in runs.of(calendar, day => day.exception) {
      plan = run.as_line(:employee, entry).plan(calendar, :employee, run.span())
      expect plan.to_save.map(day => day.date) == run.dates
    }
  }
}

test "a range that's saved is one line, whatever it skips" {
  blank = around_may_day(each(0..32), 0)
  ticks = Ticks { free_days: each(false, true), days_off: each(false, true) }
  for i, first in blank {
    for last in blank[i..] {
      span = Span { first: first.date, last: last.date }
      dates =
        Choice { span }.plan(blank, :employee, span, ticks: ticks).to_save.map(day => day.date)
      expect runs.of(blank, day => if dates.has(day.date) { some(true) } else { none }).size
        == min(dates.size, 1)
    }
  }
}
