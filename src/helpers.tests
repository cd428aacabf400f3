// What the scenes share. They're about 2026, and a date is written as "03-02", for 2 March.
//
// `Server.FILE.NAME(…)` makes the call that the page would. A client's `send` sends it and returns
// the result, or fails as it would on the page. `post_call` returns the whole reply.
//
// In a scene, `ann` and `clerk` are such clients, `tab` is Ann's tab and `office` is the clerk's.
import calls { ExportCall, Seen }
import csv
import test_tabs { BrowserTab, css }
import time { Date }
import server/scenarios {
  Checkpoint, TestClient, anonymous, as_user, becomes_true, checkpoint, last_as_reply,
}
import ../share/confirming
import ../share/days
import ../share/days { Day, Side }
import ../share/homes { Home, france }
import ../share/statuses
import ../share/statuses { Entry }
import ../share/usual_weeks { Stretch }
import ./account
import ./calendars { YearView }
import ./housing
import ./limits
import ./payroll
import ./people
import ./reset
import ./roles { Role }
import ./statements

// ## Values

pub fn on(month_and_day: Str) -> Date {
  Date.parse("2026-{month_and_day}") else panic("not a date")
}

// `codes` has a status for each weekday, as in "LU LU LU LU FR". A "?" leaves one open.
pub fn stretch(first: Str, last: Str, codes: Str) -> Stretch {
  week = codes.words().list().map(code => statuses.with_code(code))
  Stretch { first: on(first), last: on(last), week: [week[0], week[1], week[2], week[3], week[4]] }
}

pub fn entry(code: Str, note: Str = "") -> Entry {
  Entry { status: statuses.with_code(code) else panic("not a status"), note }
}

// ## People

// Returns someone whom the admin has invited, and their account's id.
pub fn invited(name: Str, role: Role = :employee) -> (TestClient, Text) {
  (admin, since) = (signed_in("admin"), checkpoint())
  admin.send(Server.people.invite(name, "{name}@example.com", role))
  anonymous().send(Server.reset.set_password(mailed_code(name, since), "a-password"))
  (signed_in(name), id_of(admin, name))
}

pub fn id_of(staff: TestClient, name: Str) -> Text {
  everyone = staff.send(Server.people.list())
  copy (everyone.first_where(it => it.email == "{name}@example.com") else panic("not listed")).id
}

// Returns the code in the newest mail to them, which starts with that or with a link that ends in
// it.
pub fn mailed_code(name: Str, since: Checkpoint) -> Text {
  to_them: Text = "MAIL {name.lower_ascii()}@example.com"
  expect becomes_true(20s, () => not since.outgoing_calls(to_them).is_empty())
  line = copy last_as_reply(since.outgoing_calls(to_them)).body.lines()[0]
  Text(line.cut('#').1 else line)
}

// The settings in `play` add an admin, who is `signed_in("admin")`.
pub fn signed_in(name: Str) -> TestClient {
  signing_in = Server.account.sign_in("{name}@example.com", "a-password")
  as_user(name).with_login(anonymous().post_call(signing_in))
}

// ## Ann, whom most scenes are about. Each of these returns her, her id and a clerk.

pub const wednesdays_off = "LU LU Off LU LU"

// She has this usual week all year, if there is one. She has no home, and there are no limits.
pub fn ann_with(week: Str?, role: Role = :employee) -> (TestClient, Text, TestClient) {
  ((ann, ann_id), clerk) = (invited("ann", role), signed_in("admin"))
  if week is some(codes) { add_week(ann, "01-01", "12-31", codes) }
  (ann, ann_id, clerk)
}

// She has also lived in France since 2020, and its limit of 34 is the only one.
pub fn ann_in_france(week: Str?) -> (TestClient, Text, TestClient) {
  (ann, ann_id, clerk) = ann_with(week)
  clerk.send(Server.limits.add(2026, :france, 34))
  add_home(clerk, ann_id, france())
  (ann, ann_id, clerk)
}

// She has 33 Fridays in France, four days in London and no home. France and Belgium each have a
// limit of 34.
pub fn ann_with_a_trip() -> (TestClient, Text, TestClient) {
  (ann, ann_id, clerk) = ann_with(none)
  clerk.send(Server.limits.add(2026, :france, 34))
  clerk.send(Server.limits.add(2026, :belgium, 34))
  add_week(ann, "01-01", "08-21", "LU LU LU LU FR")
  add_week(ann, "08-22", "12-31", "LU LU LU LU LU")
  set_records(clerk, ann_id, ["03-02", "03-03", "03-04", "03-05"], entry("GB"))
  (ann, ann_id, clerk)
}

// ## Requests, as an up-to-date screen would send them

pub fn year_of(employee: TestClient) -> YearView { employee.send(Server.calendars.mine(2026)) }

pub fn day_of(employee: TestClient, date: Str) -> Day {
  copy year_of(employee).days[on(date).day_of_year() - 1]
}

// Gives the days worked, as in "LU 200, FR 34".
pub fn totals_of(employee: TestClient) -> Text {
  year_of(employee).totals.map(total => "{total.country.code} {total.worked.days}").join(", ")
}

pub fn add_week(employee: TestClient, first: Str, last: Str, codes: Str) {
  seen = Seen.of(year_of(employee).stretches)
  employee.send(Server.statements.save_week(2026, seen, none, stretch(first, last, codes)))
}

pub fn set_exceptions(employee: TestClient, dates: [Str], answer: Entry?) {
  seen = Seen.of(days.entries_of(year_of(employee).days, :employee))
  employee.send(Server.statements.set_exceptions(2026, seen, dates.map(date => on(date)), answer))
}

// The records that a screen sends while it shows this, from a clerk who ignores any warning.
pub fn records_from(shown: YearView, dates: [Str], answer: Entry?) -> ExportCall<()> {
  Server.payroll.set_records(
    shown.employee_id,
    shown.year,
    Seen.of(days.entries_of(shown.days, :payroll)),
    dates.map(date => on(date)),
    answer,
    warned_revision: if shown.stage.is_confirmed() { shown.revision } else { none },
  )
}

pub fn set_records(clerk: TestClient, employee_id: Str, dates: [Str], answer: Entry?) {
  shown = clerk.send(Server.calendars.of_employee(employee_id, 2026))
  clerk.send(records_from(shown, dates, answer))
}

// The Confirm that a screen sends while it shows this.
pub fn confirm_from(shown: YearView) -> ExportCall<()> {
  Server.statements.confirm(
    shown.year,
    Seen.of(confirming.account_of(shown.days)),
    Seen.of(shown.revision),
  )
}

pub fn confirm(employee: TestClient) { employee.send(confirm_from(year_of(employee))) }

pub fn reopen(employee: TestClient) {
  confirmed_at = year_of(employee).confirmed_at else panic("it isn't confirmed")
  employee.send(Server.statements.reopen(2026, Seen.of(confirmed_at)))
}

pub fn review(clerk: TestClient, employee_id: Str, date: Str, counted: Side) {
  shown = clerk.send(Server.calendars.of_employee(employee_id, 2026))
  seen = Seen.of(shown.days.filter(day => day.date == on(date)))
  clerk.send(Server.payroll.review(employee_id, 2026, seen, counted, ""))
}

// Gives her homes, as in "FR 2020-01-01, BE 2026-03-04".
pub fn homes_in(shown: YearView) -> Text {
  shown.homes.list.map(home => "{home.country.code} {home.first}").join(", ")
}

// What an up-to-date screen has seen of her homes.
pub fn homes_seen(clerk: TestClient, employee_id: Str) -> Seen<Int> {
  Seen.of(clerk.send(Server.calendars.of_employee(employee_id, 2026)).homes_revision)
}

pub fn add_home(clerk: TestClient, employee_id: Str, home: Home) {
  clerk.send(Server.housing.save_home(employee_id, homes_seen(clerk, employee_id), none, home))
}

pub fn change_home(clerk: TestClient, employee_id: Str, was: Home, now: Home) {
  clerk.send(Server.housing.save_home(employee_id, homes_seen(clerk, employee_id), was, now))
}

pub fn remove_home(clerk: TestClient, employee_id: Str, home: Home) {
  clerk.send(Server.housing.remove_home(employee_id, homes_seen(clerk, employee_id), home.first))
}

// ## The page

pub fn sign_in_by_form(tab: BrowserTab, name: Str, password: Str) {
  tab.type("Email", "{name}@example.com")
  tab.type("Password", password)
  tab.click("Sign in")
}

// Opens her year, as that side sees it.
pub fn open_year(side: Side, ann: TestClient, ann_id: Str, clerk: TestClient) -> BrowserTab {
  match side {
    :employee => ann.open_tab("/years/2026")
    :payroll => clerk.open_tab("/team/2026/{ann_id}")
  }
}

// Presses one of the buttons that the form has for the common statuses.
pub fn pick(tab: BrowserTab, status: Str) { tab.click(css(".status-picker button", text: status)) }

// Gives each tile as in "France | 34 of 34 | 0 days left".
pub fn tiles(tab: BrowserTab) -> List<Text> {
  List.filled_by(
    tab.count(css(".totals li")),
    i => tab.texts(css(".totals li:nth-child({i + 1}) > :not(.gauge)")).join(" | "),
  )
}

pub fn download(tab: BrowserTab) -> List<Text> {
  tab.click("Download CSV")
  downloaded(tab)
}

// Returns the last file's lines, with a | between the cells.
pub fn downloaded(tab: BrowserTab) -> List<Text> {
  csv.rows(tab.downloads().last()?.text() else panic("nothing was saved"), ',')
    .map(row => row.join("|"))
}
