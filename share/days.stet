// All that has been said about one date, and what follows from it. Nothing here knows the order in
// which things were entered, so that can't matter.
import time { Date }
import ./statuses { DatedEntry, Entry, Note, Status }
import ./years

pub type Side = employee | payroll

pub fn Side.other(self) -> Side {
  if self is :employee { :payroll } else { :employee }
}

// The two answers about a date on which the employee and payroll disagree.
pub data Versions { exception: Entry, record: Entry }

// A clerk's choice of the version that's counted. It changes neither.
pub data Review { versions: Versions, counted: Side, reason: Note, clerk_name: Text }

pub data Day {
  key date: Date,
  usual: Status? = none,
  holiday: Text? = none,
  exception: Entry? = none,
  record: Entry? = none,
  review: Review? = none,
}

pub fn Day.entry_of(self, side: Side) -> Entry? {
  claim result == if side is :employee { @exception } else { @record }

  match side {
    :employee => @exception
    :payroll => @record
  }
}

// The day's status in the employee's account, which is what she confirms.
pub fn Day.own_status(self) -> Status? {
  claim if @exception is some(exception) { result == exception.status }
  claim if @exception is none and @record is some(record) { result == record.status }
  claim if @exception is none and @record is none {
    result == if @holiday is none { @usual } else { some(Status.away(:holiday)) }
  }

  if @exception is some(exception) { return exception.status }
  if @record is some(record) { return record.status }
  if @holiday is not none { return Status.away(:holiday) }
  @usual
}

pub fn Day.is_unexplained(self) -> Bool {
  claim result == (@date.weekday() <= 5 and @own_status() is none)

  not years.is_weekend(@date) and @own_status() is none
}

// Nobody is expected at work on a weekend or a holiday.
pub fn Day.is_free(self) -> Bool {
  claim result == (@date.weekday() > 5 or @holiday is not none)

  years.is_weekend(@date) or @holiday is not none
}

// A holiday that falls on her usual day off is a free day, and not one of these.
pub fn Day.is_usual_day_off(self) -> Bool {
  claim result == (@date.weekday() <= 5 and @holiday is none and @usual is some(:away(:day_off)))

  @usual == Status.away(:day_off) and not @is_free()
}

// A range leaves such a day out unless it's asked for, and a line of a list goes over it.
pub fn Day.is_skipped(self) -> Bool { @is_free() or @is_usual_day_off() }

// Returns both versions if they differ, whether or not they've been reviewed.
pub fn Day.disagreement(self) -> Versions? {
  claim if @exception is some(exception)
      and @record is some(record)
      and exception.status != record.status {
    result == Versions { exception, record }
  } else {
    result is none
  }

  versions = Versions { exception: try @exception, record: try @record }
  if versions.exception.status == versions.record.status { none } else { versions }
}

// A review only applies while both versions are those that the clerk saw.
pub fn Day.current_review(self) -> Review? {
  review = try @review
  if @disagreement() == review.versions { review } else { none }
}

pub fn Day.is_in_dispute(self) -> Bool {
  claim result == (@disagreement() is some(versions) and @review?.versions != versions)

  @disagreement() is not none and @current_review() is none
}

// The status that the totals count. There's none while the day is in dispute.
pub fn Day.counted_status(self) -> Status? {
  // Where the two disagree, neither wins until a clerk has looked at just those versions.
  claim if @disagreement() is some(versions) {
    if @review is some(review) and review.versions == versions {
      result == @entry_of(review.counted)?.status
    } else {
      result is none
    }
  } else {
    result == @own_status()
  }

  if @current_review() is some(review) { return @entry_of(review.counted)?.status }
  if @is_in_dispute() { none } else { @own_status() }
}

// It's `:in_dispute` if the day is, and just one of its two versions would make the answer yes.
pub type Verdict = yes | in_dispute | no

// Asks something of the status that's counted, or of both versions while the day is in dispute.
pub fn Day.verdict(self, is_true_of: fn(Status) -> Bool) -> Verdict {
  if @counted_status() is some(status) {
    return if is_true_of(status) { :yes } else { :no }
  }

  versions = @disagreement() else return :no
  match (is_true_of(versions.exception.status), is_true_of(versions.record.status)) {
    (true, true) => :yes
    (false, false) => :no
    else => :in_dispute
  }
}

pub fn Day.was_abroad(self) -> Verdict { @verdict(status => status.is_abroad()) }

// Whether the day is in dispute, and would count as `status` if one of the two is right.
pub fn Day.is_disputed_as(self, status: Status) -> Bool {
  claim result == (@is_in_dispute() and any side: Side { @entry_of(side)?.status == status })

  @is_in_dispute() and (@exception?.status == status or @record?.status == status)
}

pub fn entries_of(calendar: [Day], side: Side) -> List<DatedEntry> {
  calendar.filter_map(day => DatedEntry { date: day.date, entry: try day.entry_of(side) })
}

// Once a date has an answer, no usual week makes any difference to it.
pub proof fn an_answer_beats_any_week(day: Day, other_usual: Status?) {
  claim if day.exception is not none or day.record is not none {
    Day { ..day, usual: other_usual }.own_status() == day.own_status()
      and Day { ..day, usual: other_usual }.counted_status() == day.counted_status()
  }
}
