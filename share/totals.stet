// How many days were worked in each country, and how many count against its limit. A day abroad
// counts against the limit of the country where it was worked, and against that of her home.
// The claims here go by totals_spec.stet.
import time { Date }
import ./countries { Country, DayCount }
import ./days { Day, Side, Verdict }
import ./homes { Homes }
import ./statuses { Status }
import ./totals_lemmas
import ./totals_spec { adds_up, are_right, is_abroad_if, is_against, is_put_in }

pub data Count {
  days: Size,
  // Days that count if just one of the two is right, and that haven't been reviewed. They aren't in
  // `days`.
  disputed: Size,
  // The days in the employee's own account, whatever the reviews say.
  declared: Size,
}

pub data Total {
  key country: Country,
  worked: Count,
  // What counts against the limit. Without a limit, it's the same as `worked`.
  counted: Count,
  limit: DayCount?,
}

// How one total stands against its limit, from best to worst.
pub type Standing = unlimited | within | close | over_if_disputed | over

// With this many days left or fewer, a total is close to its limit.
const close_margin = 5

pub fn Total.standing(self) -> Standing {
  claim (result is :over) == (@limit is some(limit) and @counted.days > limit)
  claim result.is_warning() == (@limit is some(limit) and @counted.days + @counted.disputed > limit)

  limit = @limit else return :unlimited
  if @counted.days > limit { return :over }
  if @counted.disputed > limit - @counted.days { return :over_if_disputed }
  most = @counted.days + @counted.disputed
  if most > 0 and limit - most <= close_margin { :close } else { :within }
}

pub fn Standing.is_warning(self) -> Bool { self is :over | :over_if_disputed }

pub fn days_with(calendar: [Day], status: Status) -> Size {
  calendar.count(day => day.counted_status() == status)
}

pub fn total_in(calendar: [Day], homes: Homes, country: Country, limit: DayCount?) -> Total {
  claim result.country == country and result.limit == limit
  claim adds_up(result, calendar, homes)

  status = Status.worked(country)
  worked = Count {
    days: days_with(calendar, status),
    disputed: calendar.count(day => day.is_disputed_as(status)),
    declared: calendar.count(day => day.own_status() == status),
  }

  // Most limits are of countries where she has never lived, and those need no second count.
  has_lived_there = homes.list.any(home => home.country == country)
  counted = if limit is not none and has_lived_there {
    count_against(calendar, homes, country)
  } else {
    worked
  }

  Total { country, worked, counted, limit }
}

fn count_against(calendar: [Day], homes: Homes, country: Country) -> Count {
  claim is_against(result, country, calendar, homes)

  Count {
    days: calendar.count(day => counts_against(day, homes, country) is :yes),
    disputed: calendar.count(day => counts_against(day, homes, country) is :in_dispute),
    declared: calendar.count(day => {
      day.own_status() is some(status) and would_count(status, day.date, homes, country)
    }),
  }
}

fn counts_against(day: Day, homes: Homes, country: Country) -> Verdict {
  day.verdict(status => would_count(status, day.date, homes, country))
}

fn would_count(status: Status, date: Date, homes: Homes, country: Country) -> Bool {
  status == Status.worked(country)
    or (status.is_abroad() and country != :luxembourg and homes.country_on(date) == country)
}

// Returns a total for each country that has a limit or that anyone has named, in the usual order.
pub fn by_country(calendar: [Day], homes: Homes, limits: Map<Country, DayCount>) -> List<Total> {
  claim are_right(result, calendar, homes, limits)

  var named = Set<Country>()
  for at, day in calendar {
    invariant every i in 0..at {
      every country: Country {
        if is_put_in(calendar[i], country) { named.has(country) }
      }
    }

    if day.own_status() is some(:worked(country)) { named.add(country) }
    if day.record?.status is some(:worked(country)) { named.add(country) }
  }

  listed = Country.all.filter(country => limits.has(country) or named.has(country))
  prove every country: Country { Country.all.has(country) }
  prove every country: Country {
    if limits.has(country) or named.has(country) { listed.has(country) }
  }

  prove every i in 0..Country.all.size { Int(Country.all[i]) == i }
  proof totals_lemmas.a_filter_keeps_order(
    Country.all,
    country => limits.has(country) or named.has(country),
  )
  prove every i in 0..listed.size, j in 0..i { listed[i] != listed[j] }
  found = listed.map(country => total_in(calendar, homes, country, limits.get(country)))
  prove every i in 0..listed.size { found[i].country == listed[i] }
  prove every country in listed {
    any total in found { total.country == country }
  }

  prove every country: Country {
    if any day in calendar { is_put_in(day, country) } { named.has(country) }
  }

  found
}

// This can be more than the countries' totals add up to, since those leave out a day in dispute.
pub fn days_abroad(calendar: [Day]) -> Size {
  // A day is counted, and once, just if it was worked abroad whichever side is right.
  claim result
    == calendar.count(day => is_abroad_if(day, :employee) and is_abroad_if(day, :payroll))

  calendar.count(day => day.was_abroad() is :yes)
}

// The days that were, or may have been, worked abroad while she had no home.
pub fn days_without_home(calendar: [Day], homes: Homes) -> Size {
  claim result == calendar.count(
    day => (is_abroad_if(day, :employee) or is_abroad_if(day, :payroll))
      and homes.country_on(day.date) is none
  )

  calendar.count(day => day.was_abroad() is not :no and homes.country_on(day.date) is none)
}

// Returns the first date that's over the limit. The calendar has to be in order.
pub fn crossing_date(calendar: [Day], homes: Homes, total: Total) -> Date? {
  claim if adds_up(total, calendar, homes) { (result is not none) == (total.standing() is :over) }

  counted = calendar.filter(day => counts_against(day, homes, total.country) is :yes)
  prove if is_against(total.counted, total.country, calendar, homes) {
    counted.size == total.counted.days
  }

  counted.get(try total.limit)?.date
}
