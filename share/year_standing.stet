// What the "Limits" column of the team's list and its spreadsheet says of someone's whole year.
import ./countries { Country, DayCount }
import ./days { Day, Side }
import ./homes { Homes }
import ./totals
import ./totals { Standing, Total }
import ./totals_spec { is_abroad_if }

// These are in the order that the list sorts by, which isn't from best to worst. "No limit" comes
// first, but says that there's nothing to go by: the year has no limits, or her home has none.
pub table YearStanding | label: Str {
  unlimited            | "No limit"
  within               | "Within"
  home_missing         | "Home missing"
  close                | "Close"
  over_if_disputed     | "May be over"
  over                 | "Over"
}

// What one total would make of the year, if nothing else had a say.
pub table YearStanding.new(standing: Standing) -> YearStanding {
  :unlimited        => :unlimited
  :within           => :within
  :close            => :close
  :over_if_disputed => :over_if_disputed
  :over             => :over
}

// Payroll takes "Within" for an all-clear, which the totals alone can't give.
pub fn of(
  by_country: [Total],
  calendar: [Day],
  homes: Homes,
  limits: Map<Country, DayCount>,
) -> YearStanding {
  spec are_homes_limited = every day in calendar, side: Side {
    if is_abroad_if(day, side) {
      homes.country_on(day.date) is some(home) and (home == :luxembourg or limits.has(home))
    }
  }

  claim (result is :within) == (worst_standing(by_country) is :within and are_homes_limited)

  // Nothing but "Within" is replaced.
  claim if worst_standing(by_country) is not :within {
    result.name == worst_standing(by_country).name
  } else if totals.days_without_home(calendar, homes) > 0 {
    result is :home_missing
  } else {
    result is :within | :unlimited
  }

  worst = worst_standing(by_country)
  if worst is not :within { return YearStanding(worst) }
  if totals.days_without_home(calendar, homes) > 0 { return :home_missing }
  has_unlimited_home = calendar.any(day => {
    day.was_abroad() is not :no
      and homes.country_on(day.date) is some(home)
      and home != :luxembourg
      and not limits.has(home)
  })

  if has_unlimited_home { :unlimited } else { :within }
}

fn worst_standing(by_country: [Total]) -> Standing {
  claim (result is :over) == any total in by_country { total.standing() is :over }
  claim result.is_warning() == any total in by_country { total.standing().is_warning() }

  by_country.map(total => total.standing()).max_by(standing => Int(standing)) else :unlimited
}
