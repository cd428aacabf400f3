// Spreadsheets of what's on the screen, for the payroll system or a tax return.
import browser
import csv
import icons { Icon }
import ../../share/countries { Country }
import ../../share/days { Day }
import ../../share/homes { Homes }
import ../../share/totals { Total }
import ../../share/years
import ../../share/years { Year }
import ../../src/calendars { YearView }
import ../../src/team { Summary, Team }
import ./wording

pub view DownloadButton(on.click) {
  <button class="ghost" on.click={on.click()}><Icon name={icons.download}/>"Download CSV"</button>
}

// Has a row for each weekday, and for any other day that has an answer.
pub fn save_year(shown: YearView) {
  var sheet = csv.Writer.for_people(',')
  sheet.write_row([
    "Date", "Counted as", "Usual week", "Exception", "Exception's note", "Record", "Record's note",
    "Reviewed by", "Reason", "Lives in",
  ])
  for day in shown.days {
    has_answer = day.exception is not none or day.record is not none
    if has_answer or not years.is_weekend(day.date) { sheet.write_row(cells_of(day, shown.homes)) }
  }

  save("{shown.name} {shown.year}.csv", sheet)
}

fn cells_of(day: Day, homes: Homes) -> List<Text> {
  [
    "{day.date}",
    day.counted_status()?.label()
      else if day.is_in_dispute() { "In dispute" } else { "Unexplained" },
    day.usual?.label() else "",
    day.exception?.status.label() else "",
    day.exception?.note else "",
    day.record?.status.label() else "",
    day.record?.note else "",
    day.current_review()?.clerk_name else "",
    day.current_review()?.reason else "",
    homes.country_on(day.date)?.label else "",
  ]
}

// Has a row for each employee, a column of days worked for each country that's in anyone's totals,
// and one for each limit. If anyone has left, a last column marks them, so that no other moves.
pub fn save_team(year: Year, everyone: Team) {
  Team { employees, limited } = everyone
  countries = Country.all.filter(
    country => employees.any(it => it.totals.any(total => total.country == country))
  )
  var sheet = csv.Writer.for_people(',')
  var headings: List<Text> = ["Employee", "Email", "Stage", "Limits", "Unexplained", "In dispute"]
  headings += countries.map(country => Text(country.label))
  headings.push("Lives in")
  headings += limited.map(country => "Against {country.label}'s limit")
  has_leavers = employees.any(it => it.has_left)
  if has_leavers { headings.push("Employment") }
  sheet.write_row(headings)
  for employee in employees.sorted_by(it => copy it.name) {
    var cells: List<Text> = [
      employee.name,
      employee.email,
      employee.stage.label,
      employee.standing.label,
      "{employee.unexplained}",
      "{employee.disputed}",
    ]
    cells += countries.map(country => "{total_in(employee, country)?.worked.days else 0}")
    cells.push(wording.country_list(employee.lives_in))
    cells += limited.map(country => "{total_in(employee, country)?.counted.days else 0}")
    if has_leavers {
      cells.push(if employee.has_left { "Left" } else { "" })
    }

    sheet.write_row(cells)
  }

  save("Team {year}.csv", sheet)
}

fn total_in(employee: Summary, country: Country) -> Total? {
  employee.totals.first_where(total => total.country == country)
}

// Excel only reads a file as UTF-8 if it begins with a byte-order mark.
fn save(name: Str, take sheet: csv.Writer) {
  Files.download(File(["\u{feff}", sheet.take_text()], name))
}
