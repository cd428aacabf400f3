// The employee's usual weeks, in the order of the year.
import calls
import icons { Icon }
import widgets/dialog
import ../../share/usual_weeks { Stretch }
import ../../share/years { Year }
import ../../src/calendars { YearView }
import ../../src/statements
import ./tones { tone }
import ./week_dialog { WeekDialog }
import ./wording

type Editor = closed | adding | editing(Stretch)

pub view UsualWeeks(shown: YearView, may_edit: Bool) {
  var editor = Editor.closed

  <section class="card stack">
    <header><h2>"Usual weeks"</h2></header>
    if shown.stretches.is_empty() {
      <p class="muted">
        if may_edit {
          "Start here. Say where you worked in an ordinary week, and the calendar fills itself in."
        } else {
          "There are none."
        }
      </p>
    }
    for stretch in shown.stretches {
      <StretchRow
        year={shown.year}
        stretch={stretch}
        may_edit={may_edit}
        on.edit={@editor = :editing(stretch)}
      />
    }
    if may_edit {
      <button class.primary={shown.stretches.is_empty()} on.click={@editor = :adding}>
        <Icon name={icons.plus}/>"Add a usual week"
      </button>
    }
  </section>
  match @editor {
    :closed => {}
    :adding => <WeekDialog
      key={shown.year}
      shown={shown}
      opened={none}
      on.close={@editor = :closed}
    />
    :editing(stretch) => <WeekDialog
      key={stretch.first}
      shown={shown}
      opened={stretch}
      on.close={@editor = :closed}
    />
  }
}

view StretchRow(year: Year, stretch: Stretch, may_edit: Bool, on.edit) {
  live dates = wording.span(stretch.first, stretch.last)
  live decision = calls.deciding_on(stretch)

  fn remove() {
    detail = "Its days will be unexplained, unless they have an answer of their own."
    if await dialog.confirm(
      "Remove the week for {@dates}?",
      detail: detail,
      accept: "Remove",
      is_destructive: true,
    ) {
      await Server.statements.remove_week(year, @decision.seen)
    }
  }

  <div class="stretch">
    <div class="stretch-head">
      <strong>{@dates}</strong>
      if may_edit {
        <button
          class="ghost icon small"
          aria-label="Edit the week for {@dates}"
          on.click={on.edit()}
        >
          <Icon name={icons.pencil}/>
        </button>
        <button
          class="ghost icon small"
          aria-label="Remove the week for {@dates}"
          on.click={await remove()}
        >
          <Icon name={icons.trash}/>
        </button>
      }
    </div>
    <ol class="week">
      for i, status in stretch.week key i {
        <li class={tone(status)} data-tip={status?.label() else "No usual status"}>
          <small>{wording.weekdays[i].first_bytes(3)}</small>
          {status?.code() else "?"}
        </li>
      }
    </ol>
  </div>
}
