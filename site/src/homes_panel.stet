// Where the employee lives during the year. A clerk keeps these.
import calls
import icons { Icon }
import locale
import widgets/dialog
import ../../share/homes { Home }
import ../../src/calendars { YearView }
import ../../src/housing
import ./home_dialog { HomeDialog }

type Editor = closed | adding | editing(Home)

pub view HomesPanel(shown: YearView) {
  var editor = Editor.closed
  var shows_all = false
  live may_edit = shown.side is :payroll
  live this_year = shown.homes.in_year(shown.year)
  live others = shown.homes.list.size - @this_year.size

  <section class="card stack homes" aria-label="Homes">
    <header><h2>"Lives in"</h2></header>
    if @this_year.is_empty() {
      <p class="muted">"Payroll has recorded no home for {shown.year}."</p>
    }
    listed = if @shows_all { shown.homes.list } else { @this_year }
    if not listed.is_empty() {
      <ul class="list" tabindex="-1">
        for home in listed {
          <HomeRow
            shown={shown}
            home={home}
            is_this_year={@this_year.has(home)}
            on.edit={@editor = :editing(home)}
          />
        }
      </ul>
    }
    if @may_edit {
      // Without this, a home that was saved with the wrong year would be hard to find again.
      if @others > 0 and not @shows_all {
        <button class="ghost small" on.click={@shows_all = true}>
          "Show {@others} from other years"
        </button>
      }
      <button on.click={@editor = :adding}><Icon name={icons.plus}/>"Add a home"</button>
    }
  </section>
  match @editor {
    :closed => {}
    :adding => <HomeDialog
      key={shown.year}
      shown={shown}
      opened={none}
      on.close={@editor = :closed}
    />
    :editing(home) => <HomeDialog
      key={home.first}
      shown={shown}
      opened={home}
      on.close={@editor = :closed}
    />
  }
}

view HomeRow(shown: YearView, home: Home, is_this_year: Bool, on.edit) {
  live first = locale.date(home.first)
  live name = "the home in {home.country.label} from {@first}"
  live decision = calls.deciding_on(shown.homes_revision)

  fn remove() {
    if await dialog.confirm(
      "Remove {@name}?",
      detail: "Its dates go to the home before it, if there is one, in every year.",
      accept: "Remove",
      is_destructive: true,
    ) {
      await Server.housing.remove_home(shown.employee_id, @decision.seen, home.first)
    }
  }

  <li class.other-year={not is_this_year}>
    <div>
      <strong>{home.country.label}</strong>
      <small>
        if shown.homes.last_day_of(home) is some(last) {
          "{@first} – {locale.date(last)}"
        } else {
          "From {@first}"
        }
      </small>
    </div>
    if shown.side is :payroll {
      <button class="ghost icon small" aria-label="Change {@name}" on.click={on.edit()}>
        <Icon name={icons.pencil}/>
      </button>
      <button class="ghost icon small" aria-label="Remove {@name}" on.click={await remove()}>
        <Icon name={icons.trash}/>
      </button>
    }
  </li>
}
