// Which days of a range get the answer that's saved for it.
import time { Date }
import ./days { Day, Side }
import ./statuses { Entry }

// The dates from `first` to `last`.
pub data Span { first: Date, last: Date }

// Returns none if a date is missing, or if they're the wrong way round.
pub fn span_of(first: Date?, last: Date?) -> Span? {
  span = Span { first: try first, last: try last }
  if span.first <= span.last { span } else { none }
}

pub fn Span.days_in(self, calendar: [Day]) -> List<Day> {
  calendar.filter(day => @first <= day.date <= @last)
}

// A line of one side's list, as it was when it was opened.
pub data Line { side: Side, dates: List<Date>, entry: Entry }

// What a form is opened on. A click or a drag on the calendar has no line, whatever its days hold.
pub data Choice { span: Span, line: Line? = none }

// Returns the dates whose answers are being edited, once the form's dates are `typed`. Choosing
// days that this side has already answered is editing them, unless the span has a gap other than a
// skipped day between two of them. But a day off is only edited as part of its line.
pub fn Choice.dates_edited(self, calendar: [Day], side: Side, typed: Span) -> List<Date> {
  claim every date in result {
    any day in calendar { day.date == date and @edits(calendar, side, typed, day) }
  }

  claim every day in calendar {
    if @edits(calendar, side, typed, day) { result.has(day.date) }
  }

  all = @span.days_in(calendar)
  has_gap = all.any(day => {
    day.entry_of(side) is none and not (day.is_skipped() and @span.first < day.date < @span.last)
  })

  edited = all.filter(day => {
    if day.is_usual_day_off() { return typed == @span and @has_on_line(day, side) }
    not has_gap and day.entry_of(side) is not none
  })

  edited.map(day => day.date)
}

// Whether the day was on the writer's own line when she opened that, and still is.
fn Choice.has_on_line(self, day: Day, side: Side) -> Bool {
  @line is some(line)
    and line.side == side
    and line.dates.has(day.date)
    and day.entry_of(side) == line.entry
}

spec fn Choice.edits(self, calendar: [Day], side: Side, typed: Span, day: Day) -> Bool {
  @span.first <= day.date <= @span.last
    and if day.is_usual_day_off() {
      typed == @span and @has_on_line(day, side)
    } else {
      day.entry_of(side) is not none and every other in calendar {
        if @span.first <= other.date <= @span.last and other.entry_of(side) is none {
          other.is_skipped() and @span.first < other.date < @span.last
        }
      }
    }
}

// The days that a range would skip, but that have been asked for.
pub data Included { free_days: Bool = false, days_off: Bool = false }

// Returns the days that an answer about this span is for. A fortnight's leave isn't meant for its
// weekends or her days off, but an edit is meant for every day that's being edited. An answer about
// nothing but free days must be meant for those, and an answer about one date for that date.
pub fn Span.days_meant(
  self,
  calendar: [Day],
  edited: [Date],
  included: Included = Included {},
) -> List<Day> {
  claim every day in result { calendar.has(day) and @first <= day.date <= @last }

  // Each box stands for its own days, and has no say in any other.
  spec is_all_free = every day in calendar {
    if @first <= day.date <= @last { day.is_free() and not edited.has(day.date) }
  }

  claim every day in calendar {
    if @first <= day.date <= @last and not result.has(day) {
      not edited.has(day.date)
        and ((day.is_free() and not included.free_days and not is_all_free)
          or (day.is_usual_day_off() and not included.days_off and @first < @last))
    }
  }

  claim every day in result {
    edited.has(day.date)
      or ((not day.is_free() or included.free_days or is_all_free)
        and (not day.is_usual_day_off() or included.days_off or @first == @last))
  }

  all = @days_in(calendar)
  has_nothing_else = all.all(day => day.is_free() and not edited.has(day.date))
  all.filter(day => {
    if edited.has(day.date) { return true }
    if day.is_free() { return included.free_days or has_nothing_else }
    if day.is_usual_day_off() { return included.days_off or @first == @last }
    true
  })
}

// A range of several dates covers a day off just if its box is ticked, or if the writer opened one
// of her own lines, that has the day, and she has left its dates alone. No other entry has any say.
pub proof fn a_day_off_has_to_be_asked_for(
  calendar: [Day],
  side: Side,
  opened: Choice,
  typed: Span,
  included: Included,
) {
  require typed.first < typed.last
  require every one in calendar, other in calendar { one.date != other.date or one == other }

  spec edited = opened.dates_edited(calendar, side, typed)
  claim every day in calendar {
    if day.is_usual_day_off() and typed.first <= day.date <= typed.last {
      typed.days_meant(calendar, edited, included: included).has(day)
        == (included.days_off
          or (opened.line is some(line)
            and line.side == side
            and line.dates.has(day.date)
            and day.entry_of(side) == line.entry
            and typed == opened.span))
    }
  }
}

// For someone with no day off, a range goes by weekends and holidays alone.
pub proof fn no_day_off_changes_nothing(
  calendar: [Day],
  side: Side,
  opened: Choice,
  typed: Span,
  included: Included,
) {
  require every day in calendar { day.usual is not some(:away(:day_off)) }

  spec edited = opened.dates_edited(calendar, side, typed)
  spec is_answered = every day in opened.span.days_in(calendar) {
    day.entry_of(side) is not none
      or (day.is_free() and opened.span.first < day.date < opened.span.last)
  }

  claim every date: Date {
    edited.has(date)
      == (is_answered and any day in opened.span.days_in(calendar) {
        day.date == date and day.entry_of(side) is not none
      })
  }

  spec all = typed.days_in(calendar)
  spec meant = all.filter(day => not day.is_free() or edited.has(day.date))
  claim every day: Day {
    typed.days_meant(calendar, edited, included: included).has(day)
      == if included.free_days or meant.is_empty() { all.has(day) } else { meant.has(day) }
  }

  prove meant.is_empty() or (meant.has(meant[0]) and all.has(meant[0]) and calendar.has(meant[0]))
}
