// Which days of a range get the answer that's saved for it. The form only calls `Choice.plan`.
import time { Date }
import ./days { Day, Side }
import ./statuses { Entry }

// The dates from `first` to `last`.
pub data Span { first: Date, last: Date }

// Returns none if a date is missing, or if they're the wrong way round.
pub fn span_of(first: Date?, last: Date?) -> Span? {
  span = Span { first: try first, last: try last }
  if span.first <= span.last { span } else { none }
}

pub fn Span.days_in(self, calendar: [Day]) -> List<Day> {
  calendar.filter(day => @first <= day.date <= @last)
}

// A line of one side's list, as it was when it was opened.
pub data Line { side: Side, dates: List<Date>, entry: Entry }

// What a form is opened on. A click or a drag on the calendar has no line, whatever its days hold.
pub data Choice { span: Span, line: Line? = none }

// The form's two boxes, which each ask for days that a range would skip.
pub data Ticks { free_days: Bool = false, days_off: Bool = false }

// What the form offers, and what its buttons would do.
pub data Plan {
  to_save: List<Day> = [],
  to_clear: List<Day> = [],  // Those with an entry of the writer's, whatever is ticked.
  // How many days each box adds. One that would add none isn't shown.
  free_days_offered: Size = 0,
  days_off_offered: Size = 0,
  saves_free_day_unticked: Bool = false,
  // The days off that aren't saved, and so keep the entry that the writer had given them.
  days_off_kept: Size = 0,
}

// `typed` has the form's dates, which start as the choice's own. A fortnight's leave isn't meant
// for its weekends or her days off, but an edit is meant for every day that's being edited. An
// answer about nothing but free days must be meant for those, and an answer about one date for that
// date.
pub fn Choice.plan(
  self,
  calendar: [Day],
  side: Side,
  typed: Span,
  ticks: Ticks = Ticks {},
) -> Plan {
  spec under_edit = @dates_edited(calendar, side, typed)
  spec is_all_free = every day in calendar {
    if typed.first <= day.date <= typed.last { day.is_free() and not under_edit.has(day.date) }
  }

  claim every day in result.to_save { calendar.has(day) and typed.first <= day.date <= typed.last }

  // Each box stands for its own days, and has no say in any other.
  claim every day in calendar {
    if typed.first <= day.date <= typed.last and not result.to_save.has(day) {
      not under_edit.has(day.date)
        and ((day.is_free() and not ticks.free_days and not is_all_free)
          or (day.is_usual_day_off() and not ticks.days_off and typed.first < typed.last))
    }
  }

  claim every day in result.to_save {
    under_edit.has(day.date)
      or ((not day.is_free() or ticks.free_days or is_all_free)
        and (not day.is_usual_day_off() or ticks.days_off or typed.first == typed.last))
  }

  all = typed.days_in(calendar)
  edited = @dates_edited(calendar, side, typed)
  exemptions = Exemptions {
    is_all_free: all.all(day => day.is_free() and not edited.has(day.date)),
    is_one_date: typed.first == typed.last,
    edited,
  }

  offered = all.filter(day => exemptions.needs_tick(day))
  Plan {
    to_save: all.filter(day => ticks.ask_for(day) or not exemptions.needs_tick(day)),
    to_clear: all.filter(day => day.entry_of(side) is not none),
    free_days_offered: offered.count(day => day.is_free()),
    days_off_offered: offered.count(day => day.is_usual_day_off()),
    saves_free_day_unticked: all.any(day => day.is_free() and not exemptions.needs_tick(day)),
    days_off_kept: offered.count(day => {
      day.is_usual_day_off() and not ticks.days_off and day.entry_of(side) is not none
    }),
  }
}

fn Ticks.ask_for(self, day: Day) -> Bool {
  if day.is_free() { @free_days } else { @days_off }
}

// The three things that get a free day or a day off into a range with no tick.
data Exemptions { edited: List<Date>, is_all_free: Bool, is_one_date: Bool }

fn Exemptions.needs_tick(self, day: Day) -> Bool {
  would_be_skipped =
    (day.is_free() and not @is_all_free) or (day.is_usual_day_off() and not @is_one_date)
  would_be_skipped and not @edited.has(day.date)
}

// Returns the dates whose entries are being edited. Choosing days that this side has already
// answered is editing them, unless the span has a gap other than a skipped day between two of them.
//
// That's enough for a Saturday, which only has an entry if someone asked for that. A day off can
// get one unasked, from a range that was saved before her usual week was, and the entry may just
// say "Day off". Taking it for a day that she worked would turn it into work or leave that nobody
// meant. So a day off is only edited as part of its own line, while that has the dates that it had.
fn Choice.dates_edited(self, calendar: [Day], side: Side, typed: Span) -> List<Date> {
  claim every date in result {
    any day in calendar { day.date == date and @edits(calendar, side, typed, day) }
  }

  claim every day in calendar {
    if @edits(calendar, side, typed, day) { result.has(day.date) }
  }

  all = @span.days_in(calendar)
  has_gap = all.any(day => {
    day.entry_of(side) is none and not (day.is_skipped() and @span.first < day.date < @span.last)
  })

  edited = all.filter(day => {
    if day.is_usual_day_off() { return typed == @span and @has_on_line(day, side) }
    not has_gap and day.entry_of(side) is not none
  })

  edited.map(day => day.date)
}

// Whether the day was on the writer's own line when she opened that, and still is.
fn Choice.has_on_line(self, day: Day, side: Side) -> Bool {
  @line is some(line)
    and line.side == side
    and line.dates.has(day.date)
    and day.entry_of(side) == line.entry
}

// ## Only for the proofs

spec fn Choice.edits(self, calendar: [Day], side: Side, typed: Span, day: Day) -> Bool {
  @span.first <= day.date <= @span.last
    and if day.is_usual_day_off() {
      typed == @span and @has_on_line(day, side)
    } else {
      day.entry_of(side) is not none and every other in calendar {
        if @span.first <= other.date <= @span.last and other.entry_of(side) is none {
          other.is_skipped() and @span.first < other.date < @span.last
        }
      }
    }
}

// A range of several dates covers a day off just if its box is ticked, or if the writer opened one
// of her own lines, that has the day, and she has left its dates alone. No other entry has any say.
pub proof fn a_day_off_has_to_be_asked_for(
  calendar: [Day],
  side: Side,
  opened: Choice,
  typed: Span,
  ticks: Ticks,
) {
  require typed.first < typed.last
  require every one in calendar, other in calendar { one.date != other.date or one == other }

  claim every day in calendar {
    if day.is_usual_day_off() and typed.first <= day.date <= typed.last {
      opened.plan(calendar, side, typed, ticks: ticks).to_save.has(day)
        == (ticks.days_off
          or (opened.line is some(line)
            and line.side == side
            and line.dates.has(day.date)
            and day.entry_of(side) == line.entry
            and typed == opened.span))
    }
  }
}

// For someone with no day off, a range goes by weekends and holidays alone.
pub proof fn no_day_off_changes_nothing(
  calendar: [Day],
  side: Side,
  opened: Choice,
  typed: Span,
  ticks: Ticks,
) {
  require every day in calendar { day.usual is not some(:away(:day_off)) }

  spec edited = opened.dates_edited(calendar, side, typed)
  spec is_answered = every day in opened.span.days_in(calendar) {
    day.entry_of(side) is not none
      or (day.is_free() and opened.span.first < day.date < opened.span.last)
  }

  claim every date: Date {
    edited.has(date)
      == (is_answered and any day in opened.span.days_in(calendar) {
        day.date == date and day.entry_of(side) is not none
      })
  }

  spec all = typed.days_in(calendar)
  spec meant = all.filter(day => not day.is_free() or edited.has(day.date))
  claim every day: Day {
    opened.plan(calendar, side, typed, ticks: ticks).to_save.has(day)
      == if ticks.free_days or meant.is_empty() { all.has(day) } else { meant.has(day) }
  }

  prove meant.is_empty() or (meant.has(meant[0]) and all.has(meant[0]) and calendar.has(meant[0]))
}
