// An employee's usual week, for each stretch of the year.
import calls
import time { Date }
import ./statuses { Status }

// From Monday to Friday. A weekday that's none has no usual status.
pub type Week = [Status?; 5]

pub data Stretch { key first: Date, last: Date, week: Week }
  where @first <= @last, "The last day can't be before the first."

pub fn Stretch.covers(self, date: Date) -> Bool { @first <= date <= @last }

pub fn Stretch.overlaps(self, other: Stretch) -> Bool {
  claim every date: Date {
    if @covers(date) and other.covers(date) { result }
  }

  @first <= other.last and other.first <= @last
}

// Refuses an edit of a stretch that's no longer as she opened it, since its dates may be another's.
pub fn check_still_there(stretches: [Stretch], opened: Stretch?) {
  if opened is some(stretch) and not stretches.has(stretch) {
    fail calls.invalid(
      "This week has changed or gone since you opened it. Cancel, and open it again."
    )
  }
}

// No date has two usual weeks.
pub data UsualWeeks { stretches: List<Stretch> = [] } where are_apart(@stretches)

fn are_apart(stretches: [Stretch]) -> Bool {
  stretches.all(one => stretches.all(other => one == other or not one.overlaps(other)))
}

// The status that a week gives to a date. A weekend has none.
pub spec fn status_in(week: Week, date: Date) -> Status? {
  if date.weekday() <= 5 { week[date.weekday() - 1] } else { none }
}

pub fn UsualWeeks.status_on(self, date: Date) -> Status? {
  claim every it in @stretches {
    if it.first <= date <= it.last { result == status_in(it.week, date) }
  }

  claim result is none or any it in @stretches { it.first <= date <= it.last }

  stretch = try @stretches.first_where(it => it.covers(date))
  try stretch.week.get(date.weekday() - 1)
}

pub fn UsualWeeks.add(edit self, new: Stretch) {
  // The new week has its own dates, and every other date stays as it was.
  claim every date: Date {
    @status_on(date)
      == if new.first <= date <= new.last {
        status_in(new.week, date)
      } else {
        (old self).status_on(date)
      }
  }

  @stretches = laid_over(@stretches, new)
}

// The new stretch takes its dates over from any others, which keep the rest of theirs.
fn laid_over(stretches: [Stretch], new: Stretch) -> List<Stretch> {
  claim result.has(new)
  claim if are_apart(stretches) { are_apart(result) }
  claim every date: Date, week: Week {
    if not new.covers(date) { gives(result, date, week) == gives(stretches, date, week) }
  }

  earlier = stretches.filter_map(stretch => stretch.part_before(new.first))
  later = stretches.filter_map(stretch => stretch.part_after(new.last))
  earlier + [new] + later
}

// Whether one of the stretches gives this week to the date.
spec fn gives(stretches: [Stretch], date: Date, week: Week) -> Bool {
  any it in stretches { it.covers(date) and it.week == week }
}

pub fn UsualWeeks.remove(edit self, first: Date) {
  // The dates of the stretch that begins then are left open, and every other stays as it was.
  claim every date: Date {
    @status_on(date)
      == if (old @stretches).any(it => it.first == first and first <= date <= it.last) {
        none
      } else {
        (old self).status_on(date)
      }
  }

  @stretches.retain(stretch => stretch.first != first)
}

fn Stretch.part_before(self, date: Date) -> Stretch? {
  claim (result is none) == (@first >= date)
  claim if result is some(part) {
    part.first == @first and part.last <= @last and part.last < date and part.week == @week
  }

  claim every earlier: Date {
    if @covers(earlier) and earlier < date { result is some(part) and part.covers(earlier) }
  }

  if @first >= date { return none }
  if @last < date { return self }
  Stretch { ..self, last: date.plus_days(-1) else panic("the stretch has an earlier date") }
}

fn Stretch.part_after(self, date: Date) -> Stretch? {
  claim (result is none) == (@last <= date)
  claim if result is some(part) {
    part.last == @last and part.first >= @first and part.first > date and part.week == @week
  }

  claim every later: Date {
    if @covers(later) and later > date { result is some(part) and part.covers(later) }
  }

  if @last <= date { return none }
  if @first > date { return self }
  Stretch { ..self, first: date.plus_days(1) else panic("the stretch has a later date") }
}
