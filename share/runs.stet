// Groups days into runs, so that a fortnight's leave is one line and not ten.
import time { Date }
import ./days { Day, Side }
import ./statuses { Entry, Status }
import ./years

// The dates from `first` to `last`.
pub data Span { first: Date, last: Date }

// Returns none if a date is missing, or if they're the wrong way round.
pub fn span_of(first: Date?, last: Date?) -> Span? {
  span = Span { first: try first, last: try last }
  if span.first <= span.last { span } else { none }
}

pub data Run { key first: Date, last: Date, dates: List<Date> }

pub fn Run.span(self) -> Span { Span { first: @first, last: @last } }

// A line of one side's list, as it was when it was opened.
pub data Line { side: Side, dates: List<Date>, entry: Entry }

// What a form is opened on. A click or a drag on the calendar has no line, whatever its days hold.
pub data Choice { span: Span, line: Line? = none }

pub fn Run.as_line(self, side: Side, entry: Entry) -> Choice {
  Choice { span: @span(), line: Line { side, dates: @dates, entry } }
}

// Nobody is expected at work on a weekend or a holiday.
pub fn is_free(day: Day) -> Bool {
  claim result == (day.date.weekday() > 5 or day.holiday is not none)

  years.is_weekend(day.date) or day.holiday is not none
}

// A holiday that falls on her usual day off is a free day, and not one of these.
pub fn is_day_off(day: Day) -> Bool {
  claim result
    == (day.date.weekday() <= 5 and day.holiday is none and day.usual is some(:away(:day_off)))

  day.usual == Status.away(:day_off) and not is_free(day)
}

fn is_skipped(day: Day) -> Bool { is_free(day) or is_day_off(day) }

pub fn Span.days_in(self, calendar: [Day]) -> List<Day> {
  calendar.filter(day => @first <= day.date <= @last)
}

// Returns the dates whose answers are being edited, once the form's dates are `typed`. Choosing
// days that this side has already answered is editing them, unless the span has a gap other than a
// skipped day between two of them. But a day off is only edited as part of its line.
pub fn Choice.dates_edited(self, calendar: [Day], side: Side, typed: Span) -> List<Date> {
  claim every date in result {
    any day in calendar { day.date == date and @edits(calendar, side, typed, day) }
  }

  claim every day in calendar {
    if @edits(calendar, side, typed, day) { result.has(day.date) }
  }

  all = @span.days_in(calendar)
  has_gap = all.any(day => {
    day.entry_of(side) is none and not (is_skipped(day) and @span.first < day.date < @span.last)
  })

  edited = all.filter(day => {
    if is_day_off(day) { return typed == @span and @has_on_line(day, side) }
    not has_gap and day.entry_of(side) is not none
  })

  edited.map(day => day.date)
}

// Whether the day was on the writer's own line when she opened that, and still is.
fn Choice.has_on_line(self, day: Day, side: Side) -> Bool {
  @line is some(line)
    and line.side == side
    and line.dates.has(day.date)
    and day.entry_of(side) == line.entry
}

spec fn Choice.edits(self, calendar: [Day], side: Side, typed: Span, day: Day) -> Bool {
  @span.first <= day.date <= @span.last
    and if is_day_off(day) {
      typed == @span and @has_on_line(day, side)
    } else {
      day.entry_of(side) is not none and every other in calendar {
        if @span.first <= other.date <= @span.last and other.entry_of(side) is none {
          is_skipped(other) and @span.first < other.date < @span.last
        }
      }
    }
}

// The days that a range would skip, but that have been asked for.
pub data Included { free_days: Bool = false, days_off: Bool = false }

// Returns the days that an answer about this span is for. A fortnight's leave isn't meant for its
// weekends or her days off, but an edit is meant for every day that's being edited. An answer about
// nothing but free days must be meant for those, and an answer about one date for that date.
pub fn Span.days_meant(
  self,
  calendar: [Day],
  edited: [Date],
  included: Included = Included {},
) -> List<Day> {
  claim every day in result { calendar.has(day) and @first <= day.date <= @last }

  // Each box stands for its own days, and has no say in any other.
  spec is_all_free = every day in calendar {
    if @first <= day.date <= @last { is_free(day) and not edited.has(day.date) }
  }

  claim every day in calendar {
    if @first <= day.date <= @last and not result.has(day) {
      not edited.has(day.date)
        and ((is_free(day) and not included.free_days and not is_all_free)
          or (is_day_off(day) and not included.days_off and @first < @last))
    }
  }

  claim every day in result {
    edited.has(day.date)
      or ((not is_free(day) or included.free_days or is_all_free)
        and (not is_day_off(day) or included.days_off or @first == @last))
  }

  all = @days_in(calendar)
  has_nothing_else = all.all(day => is_free(day) and not edited.has(day.date))
  all.filter(day => {
    if edited.has(day.date) { return true }
    if is_free(day) { return included.free_days or has_nothing_else }
    if is_day_off(day) { return included.days_off or @first == @last }
    true
  })
}

// A range of several dates covers a day off just if its box is ticked, or if the writer opened one
// of her own lines, that has the day, and she has left its dates alone. No other entry has any say.
pub proof fn a_day_off_has_to_be_asked_for(
  calendar: [Day],
  side: Side,
  opened: Choice,
  typed: Span,
  included: Included,
) {
  require typed.first < typed.last
  require every one in calendar, other in calendar { one.date != other.date or one == other }

  spec edited = opened.dates_edited(calendar, side, typed)
  claim every day in calendar {
    if is_day_off(day) and typed.first <= day.date <= typed.last {
      typed.days_meant(calendar, edited, included: included).has(day)
        == (included.days_off
          or (opened.line is some(line)
            and line.side == side
            and line.dates.has(day.date)
            and day.entry_of(side) == line.entry
            and typed == opened.span))
    }
  }
}

// For someone with no day off, a range goes by weekends and holidays alone.
pub proof fn no_day_off_changes_nothing(
  calendar: [Day],
  side: Side,
  opened: Choice,
  typed: Span,
  included: Included,
) {
  require every day in calendar { day.usual is not some(:away(:day_off)) }

  spec edited = opened.dates_edited(calendar, side, typed)
  spec is_answered = every day in opened.span.days_in(calendar) {
    day.entry_of(side) is not none
      or (is_free(day) and opened.span.first < day.date < opened.span.last)
  }

  claim every date: Date {
    edited.has(date)
      == (is_answered and any day in opened.span.days_in(calendar) {
        day.date == date and day.entry_of(side) is not none
      })
  }

  spec all = typed.days_in(calendar)
  spec meant = all.filter(day => not is_free(day) or edited.has(day.date))
  claim every day: Day {
    typed.days_meant(calendar, edited, included: included).has(day)
      == if included.free_days or meant.is_empty() { all.has(day) } else { meant.has(day) }
  }

  prove meant.is_empty() or (meant.has(meant[0]) and all.has(meant[0]) and calendar.has(meant[0]))
}

// Returns the runs of days for which `value_of` gives the same thing, each with that value. A day
// that has none is in no run, and ends the one before it unless a range would skip it.
pub fn of<T: Equal + Copy + Owned>(calendar: [Day], value_of: fn(Day) -> T?) -> List<(Run, T)> {
  going_over(calendar, is_skipped, value_of)
}

// Returns the runs of wanted days. These go over a free day, but not over a day off.
pub fn matching(calendar: [Day], is_wanted: fn(Day) -> Bool) -> List<Run> {
  going_over(calendar, is_free, day => if is_wanted(day) { some(true) } else { none })
    .map(((run, _)) => run)
}

fn going_over<T: Equal + Copy + Owned>(
  calendar: [Day],
  may_go_over: fn(Day) -> Bool,
  value_of: fn(Day) -> T?,
) -> List<(Run, T)> {
  var found = List<(Run, T)>(), is_going_on = false
  for day in calendar {
    value = value_of(day) else {
      if not may_go_over(day) { is_going_on = false }
      continue
    }

    if is_going_on and found[found.size - 1].1 == value {
      edit run = found[found.size - 1].0
      run.last = day.date
      run.dates.push(day.date)
    } else {
      found.push((Run { first: day.date, last: day.date, dates: [day.date] }, value))
    }

    is_going_on = true
  }

  found
}
