// Spreadsheets of what's on the screen, for the payroll system or a tax return.
import browser
import csv
import icons { Icon }
import ../../share/countries { Country }
import ../../share/days { Day }
import ../../share/totals
import ../../share/years
import ../../share/years { Year }
import ../../src/calendars { YearView }
import ../../src/team { Summary }

pub view DownloadButton(on.click) {
  <button class="ghost" on.click={on.click()}><Icon name={icons.download}/>"Download CSV"</button>
}

// Has a row for each weekday, and for any other day that has an answer.
pub fn save_year(shown: YearView) {
  var sheet = csv.Writer.for_people(',')
  sheet.write_row([
    "Date", "Counted as", "Usual week", "Exception", "Exception's note", "Record", "Record's note",
    "Reviewed by", "Reason",
  ])
  for day in shown.days {
    has_answer = day.exception is not none or day.record is not none
    if has_answer or not years.is_weekend(day.date) { sheet.write_row(cells_of(day)) }
  }

  save("{shown.name} {shown.year}.csv", sheet)
}

fn cells_of(day: Day) -> List<Text> {
  [
    "{day.date}",
    day.counted_status()?.label()
      else if day.is_in_dispute() { "In dispute" } else { "Unexplained" },
    day.usual?.label() else "",
    day.exception?.status.label() else "",
    day.exception?.note else "",
    day.record?.status.label() else "",
    day.record?.note else "",
    day.current_review()?.clerk_name else "",
    day.current_review()?.reason else "",
  ]
}

// Has a row for each employee, and a column for each country that's in anyone's totals. If
// anyone has left, a last column marks them, so that no other column moves.
pub fn save_team(year: Year, employees: [Summary]) {
  countries = Country.all.filter(
    country => employees.any(it => it.totals.any(total => total.country == country))
  )
  var sheet = csv.Writer.for_people(',')
  var headings: List<Text> = ["Employee", "Email", "Stage", "Limits", "Unexplained", "In dispute"]
  headings += countries.map(country => Text(country.label))
  has_leavers = employees.any(it => it.has_left)
  if has_leavers { headings.push("Employment") }
  sheet.write_row(headings)
  for employee in employees.sorted_by(it => copy it.name) {
    standing = totals.worst_standing(employee.totals)
    var cells: List<Text> = [
      employee.name,
      employee.email,
      employee.stage.label,
      standing.label,
      "{employee.unexplained}",
      "{employee.disputed}",
    ]
    cells += countries.map(country => "{days_in(employee, country)}")
    if has_leavers {
      cells.push(if employee.has_left { "Left" } else { "" })
    }

    sheet.write_row(cells)
  }

  save("Team {year}.csv", sheet)
}

fn days_in(employee: Summary, country: Country) -> Int {
  employee.totals.first_where(total => total.country == country)?.worked.days else 0
}

// Excel only reads a file as UTF-8 if it begins with a byte-order mark.
fn save(name: Str, take sheet: csv.Writer) {
  Files.download(File(["\u{feff}", sheet.take_text()], name))
}
