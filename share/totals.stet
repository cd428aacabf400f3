// How many days were worked in each country, and how that stands against its limit.
import time { Date }
import ./countries { Country, DayCount }
import ./days { Day, Side }
import ./statuses { Status }

pub data Total {
  key country: Country,
  days: Size,
  // Days that one of the two puts in this country, and that haven't been reviewed. They aren't in
  // `days`.
  disputed: Size,
  // The days in the employee's own account, whatever the reviews say.
  declared: Size,
  limit: DayCount?,
}

// From best to worst.
pub table Standing | label: Str {
  unlimited        | "No limit"
  within           | "Within"
  close            | "Close"
  over_if_disputed | "May be over"
  over             | "Over"
}

// With this many days left or fewer, a total is close to its limit.
const close_margin = 5

pub fn Total.standing(self) -> Standing {
  claim (result is :over) == (@limit is some(limit) and @days > limit)
  claim result.is_warning() == (@limit is some(limit) and @days + @disputed > limit)

  limit = @limit else return :unlimited
  if @days > limit { return :over }
  if @disputed > limit - @days { return :over_if_disputed }
  most = @days + @disputed
  if most > 0 and limit - most <= close_margin { :close } else { :within }
}

pub fn Standing.is_warning(self) -> Bool { self is :over | :over_if_disputed }

pub fn worst_standing(totals: [Total]) -> Standing {
  totals.map(total => total.standing()).max_by(standing => Int(standing)) else :unlimited
}

pub fn days_with(calendar: [Day], status: Status) -> Size {
  calendar.count(day => day.counted_status() == status)
}

pub fn total_in(calendar: [Day], country: Country, limit: DayCount?) -> Total {
  claim result.country == country and result.limit == limit
  claim result.days == calendar.count(day => day.counted_status() == Status.worked(country))

  status = Status.worked(country)
  Total {
    country,
    days: days_with(calendar, status),
    disputed: calendar.count(day => day.is_disputed_as(status)),
    declared: calendar.count(day => day.own_status() == status),
    limit,
  }
}

// Returns a total for each country that has a limit or that anyone has named, in the usual order.
pub fn by_country(calendar: [Day], limits: Map<Country, DayCount>) -> List<Total> {
  var named = Set<Country>()
  for day in calendar {
    if day.own_status() is some(:worked(country)) { named.add(country) }
    if day.record?.status is some(:worked(country)) { named.add(country) }
  }

  Country.all
    .filter(country => limits.has(country) or named.has(country))
    .map(country => total_in(calendar, country, limits.get(country)))
}

pub fn days_abroad(totals: [Total]) -> Int {
  totals.filter(total => total.country != :luxembourg).sum(total => total.days)
}

// Returns the first date that's over the limit. The calendar has to be in order.
pub fn crossing_date(calendar: [Day], total: Total) -> Date? {
  worked_there = calendar.filter(day => day.counted_status() == Status.worked(total.country))
  worked_there.get(try total.limit)?.date
}

// Where a day turns out to have been spent, if `side` is right about it when it's in dispute.
spec fn outcome(day: Day, side: Side) -> Status? {
  if day.is_in_dispute() { day.entry_of(side)?.status } else { day.counted_status() }
}

// Nobody is told that they're within a limit, and is then put over it by the reviews, however each
// of those goes. `upheld` has the dates on which payroll turns out to be right.
pub proof fn a_dispute_hides_no_crossing(
  calendar: [Day],
  country: Country,
  limit: DayCount,
  upheld: Set<Date>,
) {
  claim if calendar.count(
    day => outcome(day, if upheld.has(day.date) { :payroll } else { :employee })
      == Status.worked(country)
  ) > limit {
    total_in(calendar, country, limit).standing().is_warning()
  }
}
