// Groups days into runs, so that a fortnight's leave is one line and not ten.
import time { Date }
import ./days { Day, Side }
import ./ranges { Choice, Line, Span }
import ./statuses { Entry }

pub data Run { key first: Date, last: Date, dates: List<Date> }

pub fn Run.span(self) -> Span { Span { first: @first, last: @last } }

pub fn Run.as_line(self, side: Side, entry: Entry) -> Choice {
  Choice { span: @span(), line: Line { side, dates: @dates, entry } }
}

// Returns the runs of days for which `value_of` gives the same thing, each with that value. A day
// that has none is in no run, and ends the one before it unless a range would skip it.
pub fn of<T: Equal + Copy + Owned>(calendar: [Day], value_of: fn(Day) -> T?) -> List<(Run, T)> {
  going_over(calendar, day => day.is_skipped(), value_of)
}

// Returns the runs of wanted days. These go over a free day, but not over a day off.
pub fn matching(calendar: [Day], is_wanted: fn(Day) -> Bool) -> List<Run> {
  going_over(calendar, day => day.is_free(), day => if is_wanted(day) { some(true) } else { none })
    .map(((run, _)) => run)
}

fn going_over<T: Equal + Copy + Owned>(
  calendar: [Day],
  may_go_over: fn(Day) -> Bool,
  value_of: fn(Day) -> T?,
) -> List<(Run, T)> {
  var found = List<(Run, T)>(), is_going_on = false
  for day in calendar {
    value = value_of(day) else {
      if not may_go_over(day) { is_going_on = false }
      continue
    }

    if is_going_on and found[found.size - 1].1 == value {
      edit run = found[found.size - 1].0
      run.last = day.date
      run.dates.push(day.date)
    } else {
      found.push((Run { first: day.date, last: day.date, dates: [day.date] }, value))
    }

    is_going_on = true
  }

  found
}
