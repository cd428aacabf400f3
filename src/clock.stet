import time { Date }
import tzdata

// Every date in the app is by Luxembourg's clock, wherever the server or the employee is.
pub fn today(now: Moment) -> Date {
  zone = tzdata.load("Europe/Luxembourg") else panic("tzdata has Luxembourg")
  zone.to_local(now).date
}

expect "{today(time.parse("2026-12-31T23:30:00Z") else never)}" == "2027-01-01"
