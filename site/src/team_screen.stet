// The clerk's first screen, with a row for each employee.
import avatar { Avatar }
import fields
import extra/data_table
import extra/data_table { DataTable, FilterOption, Query }
import ../../share/confirming { Stage }
import ../../share/totals { Total }
import ../../share/year_standing { YearStanding }
import ../../share/years { Year }
import ../../src/team
import ../../src/team { Summary }
import ./downloads
import ./downloads { DownloadButton }
import ./layout { Shell, YearSwitch }
import ./stage_badge { StageBadge }
import ./wording

view TeamScreen(year: Year) at "/team/{year}" in Shell {
  live everyone = await Server.team.overview(year)

  <title>"The team in {year}"</title>
  <header>
    <hgroup>
      <h1>"The team in {year}"</h1>
      <p>"Open someone's year to record leave and travel, or to review it."</p>
    </hgroup>
    <DownloadButton on.click={downloads.save_team(year, @everyone)}/>
    <YearSwitch year={year} earlier="/team/{year - 1}" later="/team/{year + 1}"/>
  </header>
  if @everyone.limited.is_empty() {
    <p class="alert warning">
      <span>
        "{year} has no limits, so nobody is warned. " <a href="/limits/{year}">"Set the limits"</a>
      </span>
    </p>
  }
  if @everyone.employees.is_empty() {
    <div class="empty">
      <h2>"There's nobody here yet"</h2>
      <a class="button primary" href="/people">"Invite an employee"</a>
    </div>
  } else {
    <Counts employees={@everyone.employees}/>
    <TeamTable year={year} employees={@everyone.employees}/>
  }
}

view Counts(employees: List<Summary>) {
  <dl class="stats">
    <div>
      <dt>"Complete"</dt>
      <dd>"{employees.count(it => it.stage is :complete)} of {employees.size}"</dd>
    </div>
    <div>
      <dt>"To review"</dt><dd>"{employees.count(it => it.stage is :to_review)}"</dd>
    </div>
    <div>
      <dt>"Still to confirm"</dt><dd>"{employees.count(it => not it.stage.is_confirmed())}"</dd>
    </div>
    <div>
      <dt>"Over a limit"</dt>
      <dd>"{employees.count(it => it.standing is :over)}"</dd>
    </div>
  </dl>
}

// The table sorts, searches and filters by these fields.
data Row {
  id: Text,
  name: Text,
  email: Text,
  has_left: Bool,
  stage: Stage,
  unexplained: Int,
  disputed: Int,
  abroad: Int,
  lives_in: Text,
  is_home_missing: Bool,
  standing: YearStanding,
}

Row is fields.Fields

fn Row.new(employee: Summary) -> Row {
  Summary { id, name, email, has_left, stage, unexplained, disputed, abroad, is_home_missing, .. } =
    employee
  Row {
    id,
    name,
    email,
    has_left,
    stage,
    unexplained,
    disputed,
    abroad,
    lives_in: wording.country_list(employee.lives_in),
    is_home_missing,
    standing: employee.standing,
  }
}

view TeamTable(year: Year, employees: List<Summary>) {
  live columns = [
    data_table.column("name", "Employee", also_shows: ["email"]),
    data_table.column("stage", "Stage", options: Stage.all.map(it => FilterOption {
      value: it.name,
      label: it.label,
    })),
    data_table.column("unexplained", "Unexplained"),
    data_table.column("disputed", "In dispute"),
    data_table.column("abroad", "Days abroad"),
    data_table.column("lives_in", "Lives in", cell_class: "wrap"),
    data_table.column(
      "standing",
      "Limits",
      options: YearStanding.all.map(it => FilterOption { value: it.name, label: it.label }),
      cell_class: "wrap",
    ),
  ]
  var query = Query {}
  live only_home_missing = @query.filter_value("home") == "missing"
  live table = data_table.table(
    employees.filter(it => it.is_home_missing or not @only_home_missing).map(it => Row(it)),
    row => row.id,
    @columns,
    @query,
    default_sort: "name",
    own_filters: ["home"],
    on.query: @query = value,
  )
  live totals_by_id = Map.of(employees, it => (it.id, it.totals))

  <DataTable table={@table} label="Employees">
    view filters() {
      <label>
        <input
          type="checkbox"
          checked={@only_home_missing}
          on.change={@table.show(
            @query.with_filter_value("home", if checked { "missing" } else { "" })
          )}
        />
        "Home missing only"
      </label>
    }
    view cell(row, field) {
      match field {
        "name" => <Employee year={year} row={row}/>
        "stage" => <StageBadge stage={row.stage} has_left={row.has_left}/>
        "lives_in" => <LivesIn row={row}/>
        "standing" => <CountryBadges by_country={@totals_by_id.get(row.id) else []}/>
        else => "{@table.cell_text(row, field)}"
      }
    }
  </DataTable>
}

view Employee(year: Year, row: Row) {
  <div class="employee">
    <Avatar name={row.name}/>
    <div>
      <a class="row-link" href="/team/{year}/{row.id}">{row.name}</a>
      <small class="muted">{row.email}</small>
    </div>
  </div>
}

view LivesIn(row: Row) {
  <div class="lives-in">
    {row.lives_in}
    if row.is_home_missing { " " <span class="badge warning">"Home missing"</span> }
  </div>
}

view CountryBadges(by_country: List<Total>) {
  <div class="country-badges">
    for total in by_country
        if total.country != :luxembourg and total.counted.days + total.counted.disputed > 0 {
      <span
        class="badge"
        class.danger={total.standing() is :over}
        class.warning={total.standing() is :close | :over_if_disputed}
      >
        "{total.country.label} {total.counted.days}"
        if total.limit is some(limit) { "/{limit}" }
        if total.standing().is_warning() { " · {YearStanding(total.standing()).label}" }
      </span>
    }
  </div>
}
