// The form that gives a span of dates an answer.
import calls
import time { Date }
import widgets/dialog
import ../../share/confirming
import ../../share/days
import ../../share/days { Day }
import ../../share/ranges
import ../../share/ranges { Choice, Plan, Ticks }
import ../../share/statuses { Entry, Note, Status }
import ../../src/calendars { YearView }
import ../../src/payroll
import ../../src/statements
import ./date_fields { DateRange, backwards }
import ./layout { Field }
import ./status_fields { StatusPicker }
import ./wording

pub view EntryForm(shown: YearView, opened: Choice, on.close) {
  live entries = days.entries_of(shown.days, shown.side)
  live decision = calls.deciding_on(@entries)
  var saved = @entries.first_where(it => it.date == opened.span.first)?.entry
  var first: Date? = opened.span.first
  var last: Date? = opened.span.last
  var status: Status? = @saved?.status
  var note: Text = @saved?.note else ""
  var ticks = Ticks {}

  live typed = ranges.span_of(@first, @last)
  live plan = @typed.map(span => opened.plan(shown.days, shown.side, span, ticks: @ticks))
    else Plan {}

  live undoes_confirmation = shown.side is :payroll
    and @status is some(chosen)
    and confirming.undoes_confirmation(shown.stage, @plan.to_save, Entry { status: chosen })

  fn save() {
    if @typed is none { fail calls.invalid(backwards) }
    if @plan.to_save.is_empty() and @plan.days_off_offered > 0 {
      fail calls.invalid("This range has no working day. Tick a box to include its days.")
    }

    entry = Entry {
      status: @status else fail calls.invalid("Choose a country, or a reason for not working."),
      note: Note.of(@note.trim()) else fail calls.invalid("Keep the note to 200 characters."),
    }

    await write(@plan.to_save, entry, if @undoes_confirmation { shown.revision } else { none })
  }

  fn clear() {
    var warned_revision: Int? = none
    if shown.side is :payroll
        and confirming.undoes_confirmation(shown.stage, @plan.to_clear, none) {
      warned_revision = shown.revision
      is_sure = await dialog.confirm(
        "Clear {wording.days(@plan.to_clear.size)}?",
        detail: confirmation_warning(shown),
        accept: "Yes, clear",
        decline: "Keep",
        is_destructive: true,
      )
      if not is_sure { return }
    }

    await write(@plan.to_clear, none, warned_revision)
  }

  fn write(changed: List<Day>, entry: Entry?, warned_revision: Int?) {
    dates = changed.map(day => day.date)
    match shown.side {
      :employee => await Server.statements.set_exceptions(shown.year, @decision.seen, dates, entry)
      :payroll => await Server.payroll.set_records(
        shown.employee_id,
        shown.year,
        @decision.seen,
        dates,
        entry,
        warned_revision: warned_revision,
      )
    }

    await on.close()
  }

  <form on.submit={await save()}>
    <StatusPicker
      question={
        if shown.side is :employee {
          "Where did you work?"
        } else {
          "What does payroll have on record?"
        }
      }
      status={edit @status}
    />
    <DateRange year={shown.year} first={edit @first} last={edit @last}/>
    <Boxes plan={@plan} ticks={edit @ticks}/>
    <Field label="Note" placeholder="Optional" autocomplete="off" value={edit @note}/>
    <Notices shown={shown} plan={@plan} status={@status}/>
    if @undoes_confirmation {
      <p class="alert warning">{confirmation_warning(shown)}</p>
    }
    <footer>
      if not @plan.to_clear.is_empty() {
        <button type="button" class="ghost danger remove" on.click={await clear()}>
          "Clear {wording.days(@plan.to_clear.size)}"
        </button>
      }
      <button type="button" on.click={on.close()}>"Cancel"</button>
      <button class="primary">"Save {wording.days(@plan.to_save.size)}"</button>
    </footer>
  </form>
}

view Boxes(plan: Plan, edit ticks: Ticks) {
  if plan.free_days_offered > 0 {
    <label>
      <input type="checkbox" checked={edit @ticks.free_days}/>
      if plan.saves_free_day_unticked {
        "Include the other weekend days and holidays"
      } else {
        "Include weekends and holidays"
      }
    </label>
  }
  if plan.days_off_offered > 0 {
    <label>
      <input type="checkbox" checked={edit @ticks.days_off}/>
      "Include {plan.days_off_offered.with_noun("usual day off", "usual days off")}"
    </label>
  }
}

// Says what saving would do to the entries that are there, on either side.
view Notices(shown: YearView, plan: Plan, status: Status?) {
  live replaced = plan.to_save.count(day => day.entry_of(shown.side) is not none)
  live contradicted = plan.to_save.count(day => {
    status is not none
      and day.entry_of(shown.side.other()) is some(theirs)
      and theirs.status != status
  })

  if @replaced > 0 and plan.to_save.size > 1 {
    <p class="alert">"This replaces what was entered for {wording.days(@replaced)}."</p>
  }
  if plan.days_off_kept > 0 {
    <p class="alert">
      if plan.days_off_kept == 1 {
        "1 usual day off is skipped, and keeps its entry."
      } else {
        "{plan.days_off_kept} usual days off are skipped, and keep their entries."
      }
    </p>
  }
  if @contradicted > 0 {
    <p class="alert warning">
      other = if shown.side is :employee { "Payroll" } else { shown.name }
      "{other} says something else about {wording.days(@contradicted)}. Both versions will be kept, for review."
    </p>
  }
}

fn confirmation_warning(shown: YearView) -> Text {
  "This changes a year that {shown.name} has confirmed, so it will have to be confirmed again."
}
