// What the totals should be, for the claims to go by. This is never run. It's kept apart from the
// code that counts, and doesn't use `Day.verdict`, so that a slip in one isn't in both.
import ./countries { Country, DayCount }
import ./days { Day, Side }
import ./homes { Homes }
import ./statuses { Status }
import ./totals { Count, Total }

// Where a day turns out to have been spent, if `side` is right about it when it's in dispute.
spec fn outcome(day: Day, side: Side) -> Status? {
  if day.is_in_dispute() { day.entry_of(side)?.status } else { day.counted_status() }
}

pub spec fn is_abroad_if(day: Day, side: Side) -> Bool {
  outcome(day, side) is some(:worked(country)) and country != :luxembourg
}

pub spec fn adds_up(total: Total, calendar: [Day], homes: Homes) -> Bool {
  total.worked.days == calendar.count(day => day.counted_status() == Status.worked(total.country))
    and total.worked.disputed
      == calendar.count(day => day.is_disputed_as(Status.worked(total.country)))
    and total.worked.declared
      == calendar.count(day => day.own_status() == Status.worked(total.country))
    and if total.limit is none {
      total.counted == total.worked
    } else {
      is_against(total.counted, total.country, calendar, homes)
    }
}

pub spec fn is_against(count: Count, country: Country, calendar: [Day], homes: Homes) -> Bool {
  count.days == calendar.count(
    day => counts_if(day, :employee, country, homes) and counts_if(day, :payroll, country, homes)
  )
    and count.disputed == calendar.count(
      day => counts_if(day, :employee, country, homes) != counts_if(day, :payroll, country, homes)
    )
    and count.declared
      == calendar.count(day => uses_up(day.own_status(), homes.country_on(day.date), country))
}

// Whether the day counts against that country's limit, if `side` is right about it.
pub spec fn counts_if(day: Day, side: Side, country: Country, homes: Homes) -> Bool {
  uses_up(outcome(day, side), homes.country_on(day.date), country)
}

spec fn uses_up(status: Status?, home: Country?, country: Country) -> Bool {
  status is some(:worked(place))
    and (place == country
      or (place != :luxembourg and home == country and home != Country.luxembourg))
}

// Whether each total adds up and has its country's limit, and no country that matters is missing or
// listed twice.
pub spec fn are_right(
  totals: [Total],
  calendar: [Day],
  homes: Homes,
  limits: Map<Country, DayCount>,
) -> Bool {
  (every total in totals {
    adds_up(total, calendar, homes) and total.limit == limits.get(total.country)
  })
    and (every country: Country {
      if limits.has(country) or any day in calendar { is_put_in(day, country) } {
        any total in totals { total.country == country }
      }
    })
    and every i in 0..totals.size, j in 0..i { totals[i].country != totals[j].country }
}

// Whether either side puts the day in that country.
pub spec fn is_put_in(day: Day, country: Country) -> Bool {
  day.own_status() == Status.worked(country) or day.record?.status == Status.worked(country)
}
