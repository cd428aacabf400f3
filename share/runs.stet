// Groups days into runs, so that a fortnight's leave is one line and not ten.
import time { Date }
import ./days { Day, Side }
import ./statuses { Status }
import ./years

// The dates from `first` to `last`.
pub data Span { first: Date, last: Date }

// Returns none if a date is missing, or if they're the wrong way round.
pub fn span_of(first: Date?, last: Date?) -> Span? {
  span = Span { first: try first, last: try last }
  if span.first <= span.last { span } else { none }
}

pub data Run { key first: Date, last: Date, dates: List<Date> }

pub fn Run.span(self) -> Span { Span { first: @first, last: @last } }

// Nobody is expected at work on a weekend or a holiday.
pub fn is_free(day: Day) -> Bool { years.is_weekend(day.date) or day.holiday is not none }

// A holiday that falls on her usual day off is a free day, and not one of these.
pub fn is_day_off(day: Day) -> Bool { day.usual == Status.away(:day_off) and not is_free(day) }

fn is_skipped(day: Day) -> Bool { is_free(day) or is_day_off(day) }

pub fn Span.days_in(self, calendar: [Day]) -> List<Day> {
  calendar.filter(day => @first <= day.date <= @last)
}

// Choosing days that this side has already answered is editing those answers. Returns their dates,
// or nothing if the span has a gap other than a skipped day between two of them.
pub fn Span.dates_edited(self, calendar: [Day], side: Side) -> List<Date> {
  all = @days_in(calendar)
  has_gap = all.any(day => {
    day.entry_of(side) is none and not (is_skipped(day) and @first < day.date < @last)
  })

  if has_gap { return [] }

  // A day off that was set apart from the days around it, say as "Day off", mustn't become a day of
  // work or leave along with them.
  answered = all.filter(day => day.entry_of(side) is not none)
  is_one_run = answered.all(day => day.entry_of(side) == answered[0].entry_of(side))
  answered
    .filter(day => is_one_run or not is_day_off(day) or has_work_or_leave(day, side))
    .map(day => day.date)
}

fn has_work_or_leave(day: Day, side: Side) -> Bool {
  day.entry_of(side)?.status is some(:worked(_) | :away(:leave))
}

// The days that a range would skip, but that have been asked for.
pub data Included { free_days: Bool = false, days_off: Bool = false }

// Returns the days that an answer about this span is for. A fortnight's leave isn't meant for its
// weekends or her days off, but an edit is meant for every day that's being edited. An answer about
// nothing but free days must be meant for those, and an answer about one date for that date.
pub fn Span.days_meant(
  self,
  calendar: [Day],
  edited: [Date],
  included: Included = Included {},
) -> List<Day> {
  all = @days_in(calendar)
  has_nothing_else = all.all(day => is_free(day) and not edited.has(day.date))
  all.filter(day => {
    if edited.has(day.date) { return true }
    if is_free(day) { return included.free_days or has_nothing_else }
    if is_day_off(day) { return included.days_off or @first == @last }
    true
  })
}

// Returns the runs of days for which `value_of` gives the same thing, each with that value. A day
// that has none is in no run, and ends the one before it unless a range would skip it.
pub fn of<T: Equal + Copy + Owned>(calendar: [Day], value_of: fn(Day) -> T?) -> List<(Run, T)> {
  going_over(calendar, is_skipped, value_of)
}

// Returns the runs of wanted days. These go over a free day, but not over a day off.
pub fn matching(calendar: [Day], is_wanted: fn(Day) -> Bool) -> List<Run> {
  going_over(calendar, is_free, day => if is_wanted(day) { some(true) } else { none })
    .map(((run, _)) => run)
}

fn going_over<T: Equal + Copy + Owned>(
  calendar: [Day],
  may_go_over: fn(Day) -> Bool,
  value_of: fn(Day) -> T?,
) -> List<(Run, T)> {
  var found = List<(Run, T)>(), is_going_on = false
  for day in calendar {
    value = value_of(day) else {
      if not may_go_over(day) { is_going_on = false }
      continue
    }

    if is_going_on and found[found.size - 1].1 == value {
      edit run = found[found.size - 1].0
      run.last = day.date
      run.dates.push(day.date)
    } else {
      found.push((Run { first: day.date, last: day.date, dates: [day.date] }, value))
    }

    is_going_on = true
  }

  found
}
