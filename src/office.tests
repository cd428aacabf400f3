// Helpers for scenes about 2026. A date is written as "03-02", for 2 March.
import calls { ExportCall, Seen }
import time { Date }
import server/scenarios { TestClient }
import ../share/confirming
import ../share/days
import ../share/days { Day, Side }
import ../share/homes { Home }
import ../share/statuses
import ../share/statuses { Entry }
import ../share/usual_weeks { Stretch }
import ./calendars { YearView }
import ./payroll
import ./statements

pub fn on(month_and_day: Str) -> Date {
  Date.parse("2026-{month_and_day}") else panic("not a date")
}

// `codes` has a status for each weekday, as in "LU LU LU LU FR". A "?" leaves one open.
pub fn stretch(first: Str, last: Str, codes: Str) -> Stretch {
  week = codes.words().list().map(code => statuses.with_code(code))
  Stretch { first: on(first), last: on(last), week: [week[0], week[1], week[2], week[3], week[4]] }
}

pub fn entry(code: Str, note: Str = "") -> Entry {
  Entry { status: statuses.with_code(code) else panic("not a status"), note }
}

pub fn year_of(employee: TestClient) -> YearView { employee.send(Server.calendars.mine(2026)) }

pub fn day_of(employee: TestClient, date: Str) -> Day {
  copy year_of(employee).days[on(date).day_of_year() - 1]
}

// Gives the days worked, as in "LU 200, FR 34".
pub fn totals_of(employee: TestClient) -> Text {
  year_of(employee).totals.map(total => "{total.country.code} {total.worked.days}").join(", ")
}

pub fn add_week(employee: TestClient, first: Str, last: Str, codes: Str) {
  seen = Seen.of(year_of(employee).stretches)
  employee.send(Server.statements.save_week(2026, seen, none, stretch(first, last, codes)))
}

pub fn set_exceptions(employee: TestClient, dates: [Str], answer: Entry?) {
  seen = Seen.of(days.entries_of(year_of(employee).days, :employee))
  employee.send(Server.statements.set_exceptions(2026, seen, dates.map(date => on(date)), answer))
}

// The records that a screen sends while it shows this, from a clerk who ignores any warning.
pub fn records_from(shown: YearView, dates: [Str], answer: Entry?) -> ExportCall<()> {
  Server.payroll.set_records(
    shown.employee_id,
    shown.year,
    Seen.of(days.entries_of(shown.days, :payroll)),
    dates.map(date => on(date)),
    answer,
    warned_at: if shown.stage.is_confirmed() { shown.revision } else { none },
  )
}

pub fn set_records(clerk: TestClient, employee_id: Str, dates: [Str], answer: Entry?) {
  shown = clerk.send(Server.calendars.of_employee(employee_id, 2026))
  clerk.send(records_from(shown, dates, answer))
}

// The Confirm that a screen sends while it shows this.
pub fn confirm_from(shown: YearView) -> ExportCall<()> {
  Server.statements.confirm(
    shown.year,
    Seen.of(confirming.account_of(shown.days)),
    Seen.of(shown.revision),
  )
}

pub fn confirm(employee: TestClient) { employee.send(confirm_from(year_of(employee))) }

pub fn reopen(employee: TestClient) {
  confirmed_at = year_of(employee).confirmed_at else panic("it isn't confirmed")
  employee.send(Server.statements.reopen(2026, Seen.of(confirmed_at)))
}

pub fn review(clerk: TestClient, employee_id: Str, date: Str, counted: Side) {
  shown = clerk.send(Server.calendars.of_employee(employee_id, 2026))
  seen = Seen.of(shown.days.filter(day => day.date == on(date)))
  clerk.send(Server.payroll.review(employee_id, 2026, seen, counted, ""))
}

// Gives her homes, as in "FR 2020-01-01, BE 2026-03-04".
pub fn homes_in(shown: YearView) -> Text {
  shown.homes.list.map(home => "{home.country.code} {home.first}").join(", ")
}

// What an up-to-date screen has seen of her homes.
pub fn homes_seen(clerk: TestClient, employee_id: Str) -> Seen<Int> {
  Seen.of(clerk.send(Server.calendars.of_employee(employee_id, 2026)).homes_revision)
}

pub fn add_home(clerk: TestClient, employee_id: Str, home: Home) {
  clerk.send(Server.payroll.save_home(employee_id, homes_seen(clerk, employee_id), none, home))
}

pub fn change_home(clerk: TestClient, employee_id: Str, was: Home, now: Home) {
  clerk.send(Server.payroll.save_home(employee_id, homes_seen(clerk, employee_id), was, now))
}

pub fn remove_home(clerk: TestClient, employee_id: Str, home: Home) {
  clerk.send(Server.payroll.remove_home(employee_id, homes_seen(clerk, employee_id), home.first))
}
