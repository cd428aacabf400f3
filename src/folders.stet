// All that's saved about one employee's year, and the calendar that's rebuilt from it.
import calls
import calls { Seen }
import time { Date }
import ../share/confirming { Confirmation }
import ../share/days { Day, Review }
import ../share/holidays
import ../share/homes { Homes }
import ../share/statuses { DatedEntry, Entry }
import ../share/usual_weeks { UsualWeeks }
import ../share/years
import ../share/years { Year }

pub type Entries = Map<Date, Entry>

// What the employee has written.
pub data Statement { weeks: UsualWeeks = UsualWeeks {}, exceptions: Entries = Map() }

// What the clerks have written.
pub data PayrollFile { records: Entries = Map(), reviews: Map<Date, Review> = Map() }

// The clerks write this too, but it belongs to no one year. `revision` counts its changes, so that
// a screen is known to be out of date even if a change was undone.
pub data HomesFile { homes: Homes = Homes {}, revision: Int = 0 }

pub data Folder {
  year: Year,
  statement: Statement,
  payroll: PayrollFile,
  confirmation: Confirmation?,
  revision: Int = 0,  // How many times she has confirmed or reopened it.
}

pub fn Folder.is_blank(self) -> Bool {
  @statement.weeks.stretches.is_empty()
    and @statement.exceptions.is_empty()
    and @payroll.records.is_empty()
}

// Whether the calendar has each date of the year once and in order, with all that the folder says
// about it and nothing else.
pub spec fn Folder.is_shown_by(self, calendar: [Day]) -> Bool {
  (every date: Date {
    (date.year == @year) == any day in calendar { day.date == date }
  })
    and (every i in 0..calendar.size, j in 0..i { calendar[j].date < calendar[i].date })
    and every day in calendar {
      day.exception == @statement.exceptions.get(day.date)
        and day.record == @payroll.records.get(day.date)
        and day.review == @payroll.reviews.get(day.date)
        and day.holiday == holidays.in_year(@year).get(day.date)
        and day.usual == @statement.weeks.status_on(day.date)
    }
}

pub fn Folder.calendar(self) -> List<Day> {
  claim @is_shown_by(result)

  legal_holidays = holidays.in_year(@year)
  years.dates_in(@year).map(date => Day {
    date,
    usual: @statement.weeks.status_on(date),
    holiday: legal_holidays.get(date),
    exception: @statement.exceptions.get(date),
    record: @payroll.records.get(date),
    review: @payroll.reviews.get(date),
  })
}

// Whatever the usual weeks say, a date that has an answer is shown with it. It's counted that way
// too, unless the other side has said something else.
pub proof fn an_answer_wins(folder: Folder, calendar: [Day], date: Date) {
  require folder.is_shown_by(calendar) and date.year == folder.year

  spec hers = folder.statement.exceptions.get(date)?.status
  spec payrolls = folder.payroll.records.get(date)?.status
  claim any day in calendar { day.date == date }
  claim every day in calendar {
    if day.date == date {
      (hers is none or day.own_status() == hers)
        and (hers is none or payrolls is not none or day.counted_status() == hers)
        and (payrolls is none
          or (hers is not none and hers != payrolls)
          or day.counted_status() == payrolls)
    }
  }
}

pub spec fn are_in_year(year: Year, dates: [Date]) -> Bool {
  dates.size > 0 and every date in dates { date.year == year }
}

pub fn check_in_year(year: Year, dates: [Date]) {
  claim succeeds == are_in_year(year, dates)

  if dates.is_empty() { fail calls.invalid("Choose at least one day.") }
  if dates.any(date => date.year != year) { fail calls.invalid("Choose dates in {year}.") }
}

// Whether just those dates have changed, each to `entry`.
pub spec fn is_written(now: Entries, was: Entries, dates: [Date], entry: Entry?) -> Bool {
  every date: Date {
    now.get(date) == if dates.has(date) { entry } else { was.get(date) }
  }
}

// Gives each of the dates this entry, or clears them if it's none. `seen` is every entry that the
// writer had in front of them, so that they can't replace one that they didn't know of.
pub fn write_entries(
  edit entries: Entries,
  seen: Seen<List<DatedEntry>>,
  dates: [Date],
  entry: Entry?,
) {
  claim if succeeds { is_written(entries, old entries, dates, entry) }
  claim if succeeds {
    every date, was in old entries { seen.value.has(DatedEntry { date, entry: was }) }
  }

  saved = entries.map((date, saved_entry) => DatedEntry { date, entry: saved_entry })
  seen.check_unchanged(saved.sorted_by(it => it.date))
  for date in dates {
    if entry is some(new_entry) { entries[date] = new_entry } else { _ = entries.swap_remove(date) }
  }
}
