// Luxembourg's legal holidays.
import time { Date }
import ./years { Year }

// Returns each holiday's name, by its date. Ascension Day can fall on another, and then that one's
// name is kept.
pub fn in_year(year: Year) -> Map<Date, Text> {
  var holidays = Map<Date, Text>()
  for (days, name) in [(1, "Easter Monday"), (39, "Ascension Day"), (50, "Whit Monday")] {
    holidays[easter(year).plus_days(days) else panic("it's in the same year")] = name
  }

  for (month, day, name) in fixed_holidays {
    holidays[Date.of(year, month, day) else panic("every year has it")] = name
  }

  if year >= 2019 { holidays[Date { year, month: 5, day: 9 }] = "Europe Day" }
  holidays
}

const fixed_holidays: List<(Int, Int, Text)> = [
  (1, 1, "New Year's Day"),
  (5, 1, "Labour Day"),
  (6, 23, "National Day"),
  (8, 15, "Assumption"),
  (11, 1, "All Saints' Day"),
  (12, 25, "Christmas Day"),
  (12, 26, "St Stephen's Day"),
]

// This is Gauss's method, with the constants that hold from 1900 to 2099.
fn easter(year: Year) -> Date {
  to_full_moon = (19 * (year % 19) + 24) % 30
  to_sunday = (2 * (year % 4) + 4 * (year % 7) + 6 * to_full_moon + 5) % 7
  is_a_week_early = to_sunday == 6 and to_full_moon >= 28
  days = to_full_moon + to_sunday - (if is_a_week_early { 7 } else { 0 })
  Date { year, month: 3, day: 22 }.plus_days(days) else panic("it's in the same year")
}
