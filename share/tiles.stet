// Which countries get a tile on an employee's year.
import ./countries { Country }
import ./days { Day, Side }
import ./homes { Homes }
import ./statuses { Status }
import ./totals_spec { counts_if }
import ./years
import ./years { Year }

// "Belgium: 34 days left" would mislead someone who is known to live in France all year.
pub fn concerns_her(country: Country, year: Year, calendar: [Day], homes: Homes) -> Bool {
  // No limit is hidden while a day of the year could count against it.
  claim result or every day in calendar {
    day.date.year != year or every side: Side { not counts_if(day, side, country, homes) }
  }

  status = Status.worked(country)
  homes.country_on(years.first_day(year)) is none
    or homes.in_year(year).any(home => home.country == country)
    or calendar.any(day => day.own_status() == status or day.record?.status == status)
}
