// When a year can be confirmed, and how far along it is.
import time { Date }
import ./days { Day }
import ./statuses { Entry, Status }

// The status of each day of the year in the employee's account, from 1 January on.
pub type Account = List<Status?>

pub fn account_of(calendar: [Day]) -> Account {
  claim result.size == calendar.size
  claim every i, day in calendar { result[i] == day.own_status() }

  calendar.map(day => day.own_status())
}

// It keeps the account that she confirmed, so that a later record can't change that unnoticed.
pub data Confirmation { at: Moment, account: Account }

pub type Obstacle = unexplained(Size) | too_early

// Returns why the year can't be confirmed today, or none if it can.
pub fn obstacle(calendar: [Day], today: Date) -> Obstacle? {
  claim if result is none {
    every day in calendar { day.date.weekday() > 5 or day.own_status() is not none }
  }

  // Nothing else stands in the way of a year that's over.
  claim if calendar.all(day => day.date <= today and not day.is_unexplained()) { result is none }

  // Work that's still to come can only be confirmed in its own December.
  claim if result is none {
    every day in calendar {
      if day.date > today and day.own_status() is some(:worked(_)) {
        today.year == day.date.year and today.month == 12
      }
    }
  }

  unexplained = calendar.count(day => day.is_unexplained())
  if unexplained > 0 { return :unexplained(unexplained) }
  if calendar.any(day => is_only_a_plan(day, today)) { :too_early } else { none }
}

// Payroll often needs the year before Christmas, so the rest of December can be confirmed ahead.
fn is_only_a_plan(day: Day, today: Date) -> Bool {
  is_december = today.year == day.date.year and today.month == 12
  day.date > today and day.own_status() is some(:worked(_)) and not is_december
}

pub fn Obstacle.message(self) -> Text {
  match self {
    :unexplained(count) => "Every weekday needs a status before you confirm, and {count.with_noun("day has", "days have")} none."
    :too_early => "This year still has working days to come. You can confirm it from 1 December."
  }
}

// A day whose status isn't the one that she confirmed.
pub data Change { key date: Date, was: Status?, now: Status? }

pub fn Confirmation.changes_in(self, calendar: [Day]) -> List<Change> {
  // She's shown each day that has changed, and no other.
  claim every change: Change {
    result.has(change) == any i, day in calendar {
      @account[i] != day.own_status()
        and change == Change { date: day.date, was: @account[i], now: day.own_status() }
    }
  }

  var changes = List<Change>()
  for i, day in calendar {
    was = @account[i]
    if was != day.own_status() {
      changes.push(Change { date: day.date, was, now: day.own_status() })
    }
  }

  changes
}

pub table Stage | label: Str {
  not_started   | "Not started"
  in_progress   | "In progress"
  out_of_date   | "To confirm again"
  to_review     | "To review"
  complete      | "Complete"
}

pub fn Stage.is_confirmed(self) -> Bool { self is :to_review | :complete }

pub fn stage(calendar: [Day], confirmation: Confirmation?) -> Stage {
  // A year is never called confirmed if a day has changed since, or complete if one is in dispute.
  claim result.is_confirmed()
    == (confirmation is some(given) and given.account == account_of(calendar))
  claim (result is :complete)
    == (result.is_confirmed() and not calendar.any(day => day.is_in_dispute()))

  confirmed = confirmation else {
    has_begun = calendar.any(day => day.usual is not none or day.exception is not none)
    return if has_begun { :in_progress } else { :not_started }
  }

  if confirmed.account != account_of(calendar) { return :out_of_date }
  if calendar.any(day => day.is_in_dispute()) { :to_review } else { :complete }
}

// Whether a clerk would undo her confirmation by giving these days that record, or by clearing
// theirs if it's none. The form warns him by this, and the server asks that it has.
pub fn undoes_confirmation(now: Stage, changed: [Day], record: Entry?) -> Bool {
  now.is_confirmed() and changed.any(day => Day { ..day, record }.own_status() != day.own_status())
}
