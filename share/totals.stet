// How many days were worked in each country, and how that stands against its limit.
import time { Date }
import ./countries { Country, DayCount }
import ./days { Day, Side }
import ./statuses { Status }

pub data Total {
  key country: Country,
  days: Size,
  // Days that one of the two puts in this country, and that haven't been reviewed. They aren't in
  // `days`.
  disputed: Size,
  // The days in the employee's own account, whatever the reviews say.
  declared: Size,
  limit: DayCount?,
}

// From best to worst.
pub table Standing | label: Str {
  unlimited        | "No limit"
  within           | "Within"
  close            | "Close"
  over_if_disputed | "May be over"
  over             | "Over"
}

// With this many days left or fewer, a total is close to its limit.
const close_margin = 5

pub fn Total.standing(self) -> Standing {
  claim (result is :over) == (@limit is some(limit) and @days > limit)
  claim result.is_warning() == (@limit is some(limit) and @days + @disputed > limit)

  limit = @limit else return :unlimited
  if @days > limit { return :over }
  if @disputed > limit - @days { return :over_if_disputed }
  most = @days + @disputed
  if most > 0 and limit - most <= close_margin { :close } else { :within }
}

pub fn Standing.is_warning(self) -> Bool { self is :over | :over_if_disputed }

pub fn worst_standing(totals: [Total]) -> Standing {
  claim (result is :over) == any total in totals { total.standing() is :over }
  claim result.is_warning() == any total in totals { total.standing().is_warning() }

  totals.map(total => total.standing()).max_by(standing => Int(standing)) else :unlimited
}

pub fn days_with(calendar: [Day], status: Status) -> Size {
  calendar.count(day => day.counted_status() == status)
}

pub spec fn Total.adds_up(self, calendar: [Day]) -> Bool {
  @days == calendar.count(day => day.counted_status() == Status.worked(@country))
    and @disputed == calendar.count(day => day.is_disputed_as(Status.worked(@country)))
    and @declared == calendar.count(day => day.own_status() == Status.worked(@country))
}

pub fn total_in(calendar: [Day], country: Country, limit: DayCount?) -> Total {
  claim result.country == country and result.limit == limit
  claim result.adds_up(calendar)

  status = Status.worked(country)
  Total {
    country,
    days: days_with(calendar, status),
    disputed: calendar.count(day => day.is_disputed_as(status)),
    declared: calendar.count(day => day.own_status() == status),
    limit,
  }
}

// Whether each total adds up and has its country's limit, and no country that matters is missing or
// listed twice.
pub spec fn are_right(totals: [Total], calendar: [Day], limits: Map<Country, DayCount>) -> Bool {
  (every total in totals {
    total.adds_up(calendar) and total.limit == limits.get(total.country)
  })
    and (every country: Country {
      if limits.has(country) or any day in calendar { is_put_in(day, country) } {
        any total in totals { total.country == country }
      }
    })
    and every i in 0..totals.size, j in 0..i { totals[i].country != totals[j].country }
}

// Whether either side puts the day in that country.
pub spec fn is_put_in(day: Day, country: Country) -> Bool {
  day.own_status() == Status.worked(country) or day.record?.status == Status.worked(country)
}

// Returns a total for each country that has a limit or that anyone has named, in the usual order.
pub fn by_country(calendar: [Day], limits: Map<Country, DayCount>) -> List<Total> {
  claim are_right(result, calendar, limits)

  var named = Set<Country>()
  for at, day in calendar {
    invariant every i in 0..at {
      every country: Country {
        if is_put_in(calendar[i], country) { named.has(country) }
      }
    }

    if day.own_status() is some(:worked(country)) { named.add(country) }
    if day.record?.status is some(:worked(country)) { named.add(country) }
  }

  listed = Country.all.filter(country => limits.has(country) or named.has(country))
  prove every country: Country { Country.all.has(country) }
  prove every country: Country {
    if limits.has(country) or named.has(country) { listed.has(country) }
  }

  prove every i in 0..Country.all.size { Int(Country.all[i]) == i }
  proof a_filter_keeps_order(Country.all, country => limits.has(country) or named.has(country))
  prove every i in 0..listed.size, j in 0..i { listed[i] != listed[j] }
  found = listed.map(country => total_in(calendar, country, limits.get(country)))
  prove every i in 0..listed.size { found[i].country == listed[i] }
  prove every country in listed {
    any total in found { total.country == country }
  }

  prove every country: Country {
    if any day in calendar { is_put_in(day, country) } { named.has(country) }
  }

  found
}

proof fn a_filter_keeps_order(countries: [Country], is_kept: fn(Country) -> Bool) {
  require every i in 0..countries.size, j in 0..i { Int(countries[j]) < Int(countries[i]) }

  spec kept = countries.filter(is_kept)
  claim every i in 0..kept.size, j in 0..i { Int(kept[j]) < Int(kept[i]) }

  if countries.size > 0 {
    a_filter_keeps_order(countries[..countries.size - 1], is_kept)
  }
}

// This can be more than the countries' totals add up to, since those leave out a day in dispute.
pub fn days_abroad(calendar: [Day]) -> Size {
  // A day is counted, and once, just if it was worked abroad whichever side is right.
  claim result
    == calendar.count(day => is_abroad_if(day, :employee) and is_abroad_if(day, :payroll))

  calendar.count(day => {
    (by_her, by_payroll) = (is_abroad(day.own_status()), is_abroad(day.record?.status))
    if by_her == by_payroll { by_her } else { is_abroad(day.counted_status()) }
  })
}

fn is_abroad(status: Status?) -> Bool {
  status is some(:worked(country)) and country != :luxembourg
}

spec fn is_abroad_if(day: Day, side: Side) -> Bool {
  outcome(day, side) is some(:worked(country)) and country != :luxembourg
}

// Returns the first date that's over the limit. The calendar has to be in order.
pub fn crossing_date(calendar: [Day], total: Total) -> Date? {
  claim if total.adds_up(calendar) { (result is not none) == (total.standing() is :over) }

  worked_there = calendar.filter(day => day.counted_status() == Status.worked(total.country))
  worked_there.get(try total.limit)?.date
}

// Where a day turns out to have been spent, if `side` is right about it when it's in dispute.
spec fn outcome(day: Day, side: Side) -> Status? {
  if day.is_in_dispute() { day.entry_of(side)?.status } else { day.counted_status() }
}

// Nobody is told that they're within a limit, and is then put over it by the reviews, however each
// of those goes. `upheld` has the dates on which payroll turns out to be right.
pub proof fn a_dispute_hides_no_crossing(
  totals: [Total],
  calendar: [Day],
  limits: Map<Country, DayCount>,
  country: Country,
  upheld: Set<Date>,
) {
  require are_right(totals, calendar, limits)

  spec in_the_end = calendar.count(
    day => outcome(day, if upheld.has(day.date) { :payroll } else { :employee })
      == Status.worked(country)
  )
  claim if limits.get(country) is some(limit) and in_the_end > limit {
    any total in totals { total.country == country and total.standing().is_warning() }
  }
}

// Nobody is called over a limit unless the calendar counts more days there than the clerk allowed.
pub proof fn nobody_is_wrongly_over(
  totals: [Total],
  calendar: [Day],
  limits: Map<Country, DayCount>,
) {
  require are_right(totals, calendar, limits)
  claim every total in totals {
    if total.standing() is :over {
      limits.get(total.country) is some(limit)
        and calendar.count(day => day.counted_status() == Status.worked(total.country)) > limit
    }
  }
}
