// How many days were worked in each country, and how many count against its limit. A day abroad
// counts against the limit of the country where it was worked, and against that of her home.
import time { Date }
import ./countries { Country, DayCount }
import ./days { Day, Side, Verdict }
import ./homes { Homes }
import ./statuses { Status }
import ./years
import ./years { Year }

pub data Count {
  days: Size,
  // Days that count if just one of the two is right, and that haven't been reviewed. They aren't in
  // `days`.
  disputed: Size,
  // The days in the employee's own account, whatever the reviews say.
  declared: Size,
}

pub data Total {
  key country: Country,
  worked: Count,
  // What counts against the limit. Without a limit, it's the same as `worked`.
  counted: Count,
  limit: DayCount?,
}

// From best to worst. A missing home is only said of a whole year, and never of one total.
pub table Standing | label: Str {
  unlimited        | "No limit"
  within           | "Within"
  home_missing     | "Home missing"
  close            | "Close"
  over_if_disputed | "May be over"
  over             | "Over"
}

// With this many days left or fewer, a total is close to its limit.
const close_margin = 5

pub fn Total.standing(self) -> Standing {
  claim (result is :over) == (@limit is some(limit) and @counted.days > limit)
  claim result.is_warning() == (@limit is some(limit) and @counted.days + @counted.disputed > limit)

  limit = @limit else return :unlimited
  if @counted.days > limit { return :over }
  if @counted.disputed > limit - @counted.days { return :over_if_disputed }
  most = @counted.days + @counted.disputed
  if most > 0 and limit - most <= close_margin { :close } else { :within }
}

pub fn Standing.is_warning(self) -> Bool { self is :over | :over_if_disputed }

pub fn worst_standing(totals: [Total]) -> Standing {
  claim (result is :over) == any total in totals { total.standing() is :over }
  claim result.is_warning() == any total in totals { total.standing().is_warning() }

  totals.map(total => total.standing()).max_by(standing => Int(standing)) else :unlimited
}

// What the team's list and its spreadsheet say of someone's year. Payroll takes "Within" for an
// all-clear, which the totals alone can't give.
pub fn standing_of_year(
  totals: [Total],
  calendar: [Day],
  homes: Homes,
  limits: Map<Country, DayCount>,
) -> Standing {
  spec are_homes_limited = every day in calendar, side: Side {
    if is_abroad_if(day, side) {
      homes.country_on(day.date) is some(home) and (home == :luxembourg or limits.has(home))
    }
  }

  claim (result is :within) == (worst_standing(totals) is :within and are_homes_limited)

  // Nothing but "Within" is replaced.
  claim if worst_standing(totals) is not :within {
    result == worst_standing(totals)
  } else if days_without_home(calendar, homes) > 0 {
    result is :home_missing
  } else {
    result is :within | :unlimited
  }

  worst = worst_standing(totals)
  if worst is not :within { return worst }
  if days_without_home(calendar, homes) > 0 { return :home_missing }
  has_unlimited_home = calendar.any(day => {
    day.was_abroad() is not :no
      and homes.country_on(day.date) is some(home)
      and home != :luxembourg
      and not limits.has(home)
  })

  if has_unlimited_home { :unlimited } else { :within }
}

pub fn days_with(calendar: [Day], status: Status) -> Size {
  calendar.count(day => day.counted_status() == status)
}

pub spec fn Total.adds_up(self, calendar: [Day], homes: Homes) -> Bool {
  @worked.days == calendar.count(day => day.counted_status() == Status.worked(@country))
    and @worked.disputed == calendar.count(day => day.is_disputed_as(Status.worked(@country)))
    and @worked.declared == calendar.count(day => day.own_status() == Status.worked(@country))
    and if @limit is none {
      @counted == @worked
    } else {
      @counted.is_against(@country, calendar, homes)
    }
}

spec fn Count.is_against(self, country: Country, calendar: [Day], homes: Homes) -> Bool {
  @days == calendar.count(
    day => counts_if(day, :employee, country, homes) and counts_if(day, :payroll, country, homes)
  )
    and @disputed == calendar.count(
      day => counts_if(day, :employee, country, homes) != counts_if(day, :payroll, country, homes)
    )
    and @declared
      == calendar.count(day => uses_up(day.own_status(), homes.country_on(day.date), country))
}

// Whether the day counts against that country's limit, if `side` is right about it.
spec fn counts_if(day: Day, side: Side, country: Country, homes: Homes) -> Bool {
  uses_up(outcome(day, side), homes.country_on(day.date), country)
}

spec fn uses_up(status: Status?, home: Country?, country: Country) -> Bool {
  status is some(:worked(place))
    and (place == country
      or (place != :luxembourg and home == country and home != Country.luxembourg))
}

pub fn total_in(calendar: [Day], homes: Homes, country: Country, limit: DayCount?) -> Total {
  claim result.country == country and result.limit == limit
  claim result.adds_up(calendar, homes)

  status = Status.worked(country)
  worked = Count {
    days: days_with(calendar, status),
    disputed: calendar.count(day => day.is_disputed_as(status)),
    declared: calendar.count(day => day.own_status() == status),
  }

  // Most limits are of countries where she has never lived, and those need no second count.
  has_lived_there = homes.list.any(home => home.country == country)
  counted = if limit is not none and has_lived_there {
    count_against(calendar, homes, country)
  } else {
    worked
  }

  Total { country, worked, counted, limit }
}

fn count_against(calendar: [Day], homes: Homes, country: Country) -> Count {
  claim result.is_against(country, calendar, homes)

  Count {
    days: calendar.count(day => counts_against(day, homes, country) is :yes),
    disputed: calendar.count(day => counts_against(day, homes, country) is :in_dispute),
    declared: calendar.count(day => {
      day.own_status() is some(status) and would_count(status, day.date, homes, country)
    }),
  }
}

fn counts_against(day: Day, homes: Homes, country: Country) -> Verdict {
  day.verdict(status => would_count(status, day.date, homes, country))
}

fn would_count(status: Status, date: Date, homes: Homes, country: Country) -> Bool {
  status == Status.worked(country)
    or (status.is_abroad() and country != :luxembourg and homes.country_on(date) == country)
}

// Whether each total adds up and has its country's limit, and no country that matters is missing or
// listed twice.
pub spec fn are_right(
  totals: [Total],
  calendar: [Day],
  homes: Homes,
  limits: Map<Country, DayCount>,
) -> Bool {
  (every total in totals {
    total.adds_up(calendar, homes) and total.limit == limits.get(total.country)
  })
    and (every country: Country {
      if limits.has(country) or any day in calendar { is_put_in(day, country) } {
        any total in totals { total.country == country }
      }
    })
    and every i in 0..totals.size, j in 0..i { totals[i].country != totals[j].country }
}

// Whether either side puts the day in that country.
pub spec fn is_put_in(day: Day, country: Country) -> Bool {
  day.own_status() == Status.worked(country) or day.record?.status == Status.worked(country)
}

// Returns a total for each country that has a limit or that anyone has named, in the usual order.
pub fn by_country(calendar: [Day], homes: Homes, limits: Map<Country, DayCount>) -> List<Total> {
  claim are_right(result, calendar, homes, limits)

  var named = Set<Country>()
  for at, day in calendar {
    invariant every i in 0..at {
      every country: Country {
        if is_put_in(calendar[i], country) { named.has(country) }
      }
    }

    if day.own_status() is some(:worked(country)) { named.add(country) }
    if day.record?.status is some(:worked(country)) { named.add(country) }
  }

  listed = Country.all.filter(country => limits.has(country) or named.has(country))
  prove every country: Country { Country.all.has(country) }
  prove every country: Country {
    if limits.has(country) or named.has(country) { listed.has(country) }
  }

  prove every i in 0..Country.all.size { Int(Country.all[i]) == i }
  proof a_filter_keeps_order(Country.all, country => limits.has(country) or named.has(country))
  prove every i in 0..listed.size, j in 0..i { listed[i] != listed[j] }
  found = listed.map(country => total_in(calendar, homes, country, limits.get(country)))
  prove every i in 0..listed.size { found[i].country == listed[i] }
  prove every country in listed {
    any total in found { total.country == country }
  }

  prove every country: Country {
    if any day in calendar { is_put_in(day, country) } { named.has(country) }
  }

  found
}

proof fn a_filter_keeps_order(countries: [Country], is_kept: fn(Country) -> Bool) {
  require every i in 0..countries.size, j in 0..i { Int(countries[j]) < Int(countries[i]) }

  spec kept = countries.filter(is_kept)
  claim every i in 0..kept.size, j in 0..i { Int(kept[j]) < Int(kept[i]) }

  if countries.size > 0 {
    a_filter_keeps_order(countries[..countries.size - 1], is_kept)
  }
}

// This can be more than the countries' totals add up to, since those leave out a day in dispute.
pub fn days_abroad(calendar: [Day]) -> Size {
  // A day is counted, and once, just if it was worked abroad whichever side is right.
  claim result
    == calendar.count(day => is_abroad_if(day, :employee) and is_abroad_if(day, :payroll))

  calendar.count(day => day.was_abroad() is :yes)
}

// The days that were, or may have been, worked abroad while she had no home.
pub fn days_without_home(calendar: [Day], homes: Homes) -> Size {
  claim result == calendar.count(
    day => (is_abroad_if(day, :employee) or is_abroad_if(day, :payroll))
      and homes.country_on(day.date) is none
  )

  calendar.count(day => day.was_abroad() is not :no and homes.country_on(day.date) is none)
}

// "Belgium: 34 days left" would mislead someone who is known to live in France all year.
pub fn concerns_her(country: Country, year: Year, calendar: [Day], homes: Homes) -> Bool {
  // No limit is hidden while a day of the year could count against it.
  claim result or every day in calendar {
    day.date.year != year or every side: Side { not counts_if(day, side, country, homes) }
  }

  status = Status.worked(country)
  homes.country_on(years.first_day(year)) is none
    or homes.in_year(year).any(home => home.country == country)
    or calendar.any(day => day.own_status() == status or day.record?.status == status)
}

spec fn is_abroad_if(day: Day, side: Side) -> Bool {
  outcome(day, side) is some(:worked(country)) and country != :luxembourg
}

// Returns the first date that's over the limit. The calendar has to be in order.
pub fn crossing_date(calendar: [Day], homes: Homes, total: Total) -> Date? {
  claim if total.adds_up(calendar, homes) { (result is not none) == (total.standing() is :over) }

  counted = calendar.filter(day => counts_against(day, homes, total.country) is :yes)
  counted.get(try total.limit)?.date
}

// Where a day turns out to have been spent, if `side` is right about it when it's in dispute.
spec fn outcome(day: Day, side: Side) -> Status? {
  if day.is_in_dispute() { day.entry_of(side)?.status } else { day.counted_status() }
}

// The days against a country's limit once every dispute is settled. `upheld` has the dates on which
// payroll turns out to be right.
spec fn in_the_end(calendar: [Day], homes: Homes, country: Country, upheld: Set<Date>) -> Int {
  calendar.count(
    day => counts_if(day, if upheld.has(day.date) { :payroll } else { :employee }, country, homes)
  )
}

// Nobody is told that they're within a limit, and is then put over it by the reviews, however each
// of those goes.
pub proof fn a_dispute_hides_no_crossing(
  totals: [Total],
  calendar: [Day],
  homes: Homes,
  limits: Map<Country, DayCount>,
  country: Country,
  upheld: Set<Date>,
) {
  require are_right(totals, calendar, homes, limits)
  claim if limits.get(country) is some(limit)
      and in_the_end(calendar, homes, country, upheld) > limit {
    any total in totals { total.country == country and total.standing().is_warning() }
  }
}

// Nobody is called over a limit unless she has more days against it than the clerk allowed, however
// each review goes.
pub proof fn nobody_is_wrongly_over(
  totals: [Total],
  calendar: [Day],
  homes: Homes,
  limits: Map<Country, DayCount>,
  upheld: Set<Date>,
) {
  require are_right(totals, calendar, homes, limits)
  claim every total in totals {
    if total.standing() is :over {
      limits.get(total.country) is some(limit)
        and in_the_end(calendar, homes, total.country, upheld) > limit
    }
  }
}

// While she lives in a country, its limit gets each day abroad just once, wherever that was worked.
// On other dates, it gets just the days that were worked there.
pub proof fn a_day_abroad_counts_once(total: Total, calendar: [Day], homes: Homes) {
  require total.adds_up(calendar, homes)
  require total.limit is not none and total.country != :luxembourg

  spec while_living_there = calendar.count(day => {
    homes.country_on(day.date) == total.country
      and is_abroad_if(day, :employee)
      and is_abroad_if(day, :payroll)
  })

  spec on_other_dates = calendar.count(day => {
    homes.country_on(day.date) != total.country
      and day.counted_status() == Status.worked(total.country)
  })

  claim total.counted.days == while_living_there + on_other_dates

  prove every day in calendar {
    (counts_if(day, :employee, total.country, homes)
        and counts_if(day, :payroll, total.country, homes))
      == if homes.country_on(day.date) == total.country {
        is_abroad_if(day, :employee) and is_abroad_if(day, :payroll)
      } else {
        day.counted_status() == Status.worked(total.country)
      }
  }
}

// A country where she has never lived has just the days that were worked there.
pub proof fn no_home_adds_nothing(total: Total, calendar: [Day], homes: Homes) {
  require total.adds_up(calendar, homes)
  require every home in homes.list { home.country != total.country }
  claim total.counted == total.worked
}
