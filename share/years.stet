import time { Date }

pub type Year = Int where 2000 <= it <= 2099, "Choose a year from 2000 to 2099."

// People account for a year once it's over, so until the end of March they want the one before.
pub fn usual_year(today: Date) -> Year {
  year = if today.month <= 3 { today.year - 1 } else { today.year }
  year.clamp(2000, 2099)
}

expect usual_year(Date { year: 2027, month: 3, day: 31 }) == 2026
expect usual_year(Date { year: 2027, month: 4, day: 1 }) == 2027

pub fn first_day(year: Year) -> Date { Date { year, month: 1, day: 1 } }
pub fn last_day(year: Year) -> Date { Date { year, month: 12, day: 31 } }

pub fn dates_in(year: Year) -> List<Date> {
  claim every date: Date { result.has(date) == (date.year == year) }
  claim every i in 0..result.size, j in 0..result.size { (i < j) == (result[i] < result[j]) }

  first_day(year).through(last_day(year))
}

pub fn is_weekend(date: Date) -> Bool { date.weekday() > 5 }
