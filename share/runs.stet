// Groups days into runs, so that a fortnight's leave is one line and not ten.
import time { Date }
import ./days { Day }
import ./years

// The dates from `first` to `last`.
pub data Span { first: Date, last: Date }

// Returns none if a date is missing, or if they're the wrong way round.
pub fn span_of(first: Date?, last: Date?) -> Span? {
  span = Span { first: try first, last: try last }
  if span.first <= span.last { span } else { none }
}

pub data Run { key first: Date, last: Date, dates: List<Date> }

pub fn Run.span(self) -> Span { Span { first: @first, last: @last } }

// Nobody is expected at work on a weekend or a holiday.
pub fn is_free(day: Day) -> Bool { years.is_weekend(day.date) or day.holiday is not none }

pub fn Span.days_in(self, calendar: [Day]) -> List<Day> {
  calendar.filter(day => @first <= day.date <= @last)
}

// Returns the days that an answer about this span is for. A fortnight's leave isn't meant for its
// weekends, but an answer about nothing but free days must be meant for those.
pub fn Span.days_answered(self, calendar: [Day], includes_free_days: Bool) -> List<Day> {
  all = @days_in(calendar)
  working = all.filter(day => not is_free(day))
  if includes_free_days or working.is_empty() { all } else { working }
}

// Returns the runs of days for which `value_of` gives the same thing, each with that value. A day
// that has none is in no run, and ends the one before it unless it's a free day.
pub fn of<T: Equal + Copy + Owned>(calendar: [Day], value_of: fn(Day) -> T?) -> List<(Run, T)> {
  var found = List<(Run, T)>(), is_going_on = false
  for day in calendar {
    value = value_of(day) else {
      if not is_free(day) { is_going_on = false }
      continue
    }

    if is_going_on and found[found.size - 1].1 == value {
      edit run = found[found.size - 1].0
      run.last = day.date
      run.dates.push(day.date)
    } else {
      found.push((Run { first: day.date, last: day.date, dates: [day.date] }, value))
    }

    is_going_on = true
  }

  found
}

pub fn matching(calendar: [Day], is_wanted: fn(Day) -> Bool) -> List<Run> {
  of(calendar, day => if is_wanted(day) { some(true) } else { none }).map(((run, _)) => run)
}
