// What follows for an employee from totals that are as totals_spec.stet says.
import time { Date }
import ./countries { Country, DayCount }
import ./days { Day }
import ./homes { Homes }
import ./statuses { Status }
import ./totals { Total }
import ./totals_spec { adds_up, are_right, counts_if, is_abroad_if }

// The days against a country's limit once every dispute is settled. `upheld` has the dates on which
// payroll turns out to be right.
spec fn in_the_end(calendar: [Day], homes: Homes, country: Country, upheld: Set<Date>) -> Int {
  calendar.count(
    day => counts_if(day, if upheld.has(day.date) { :payroll } else { :employee }, country, homes)
  )
}

// Nobody is told that they're within a limit, and is then put over it by the reviews, however each
// of those goes.
pub proof fn a_dispute_hides_no_crossing(
  totals: [Total],
  calendar: [Day],
  homes: Homes,
  limits: Map<Country, DayCount>,
  country: Country,
  upheld: Set<Date>,
) {
  require are_right(totals, calendar, homes, limits)
  claim if limits.get(country) is some(limit)
      and in_the_end(calendar, homes, country, upheld) > limit {
    any total in totals { total.country == country and total.standing().is_warning() }
  }
}

// Nobody is called over a limit unless she has more days against it than the clerk allowed, however
// each review goes.
pub proof fn nobody_is_wrongly_over(
  totals: [Total],
  calendar: [Day],
  homes: Homes,
  limits: Map<Country, DayCount>,
  upheld: Set<Date>,
) {
  require are_right(totals, calendar, homes, limits)
  claim every total in totals {
    if total.standing() is :over {
      limits.get(total.country) is some(limit)
        and in_the_end(calendar, homes, total.country, upheld) > limit
    }
  }
}

// While she lives in a country, its limit gets each day abroad just once, wherever that was worked.
// On other dates, it gets just the days that were worked there.
pub proof fn a_day_abroad_counts_once(total: Total, calendar: [Day], homes: Homes) {
  require adds_up(total, calendar, homes)
  require total.limit is not none and total.country != :luxembourg

  spec while_living_there = calendar.count(day => {
    homes.country_on(day.date) == total.country
      and is_abroad_if(day, :employee)
      and is_abroad_if(day, :payroll)
  })

  spec on_other_dates = calendar.count(day => {
    homes.country_on(day.date) != total.country
      and day.counted_status() == Status.worked(total.country)
  })

  claim total.counted.days == while_living_there + on_other_dates

  prove every day in calendar {
    (counts_if(day, :employee, total.country, homes)
        and counts_if(day, :payroll, total.country, homes))
      == if homes.country_on(day.date) == total.country {
        is_abroad_if(day, :employee) and is_abroad_if(day, :payroll)
      } else {
        day.counted_status() == Status.worked(total.country)
      }
  }
}

// A country where she has never lived has just the days that were worked there.
pub proof fn no_home_adds_nothing(total: Total, calendar: [Day], homes: Homes) {
  require adds_up(total, calendar, homes)
  require every home in homes.list { home.country != total.country }
  claim total.counted == total.worked
}

// This one is a step in the proof of `totals.by_country`.
pub proof fn a_filter_keeps_order(countries: [Country], is_kept: fn(Country) -> Bool) {
  require every i in 0..countries.size, j in 0..i { Int(countries[j]) < Int(countries[i]) }

  spec kept = countries.filter(is_kept)
  claim every i in 0..kept.size, j in 0..i { Int(kept[j]) < Int(kept[i]) }

  if countries.size > 0 {
    a_filter_keeps_order(countries[..countries.size - 1], is_kept)
  }
}
