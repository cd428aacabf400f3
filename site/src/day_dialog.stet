// What opens when days are chosen: all that's been said about them, and a form for an answer.
import locale
import widgets/dialog
import ../../share/days { Day, Side }
import ../../share/ranges { Choice }
import ../../share/statuses { Status }
import ../../src/calendars { YearView }
import ./entry_form { EntryForm }
import ./tones { StatusChip }
import ./wording

pub view DayDialog(shown: YearView, opened: Choice, on.close) {
  live span = opened.span
  live is_one_day = @span.first == @span.last
  live title = if @is_one_day {
    locale.date(@span.first, :full)
  } else {
    wording.span(@span.first, @span.last)
  }

  <dialog.Dialog aria-label={@title} class="day-dialog" on.close={on.close()}>
    <div class="stack">
      <h2>{@title}</h2>
      if @is_one_day {
        for day in @span.days_in(shown.days) { <Sources day={day}/> }
      }
      if shown.side is :employee and shown.confirmed_at is not none {
        <p class="muted">"You've confirmed {shown.year}. Reopen it to make a change."</p>
        <button class="end" on.click={on.close()}>"Close"</button>
      } else {
        <EntryForm key={@span.first} shown={shown} opened={opened} on.close={on.close()}/>
      }
    </div>
  </dialog.Dialog>
}

// The strongest source comes first, and those that it beats are dimmed.
view Sources(day: Day) {
  live upheld = day.current_review()?.counted
  live is_answered = day.exception is not none or day.record is not none

  <dl class="sources">
    if day.exception is some(exception) {
      <Source
        name="Exception"
        status={exception.status}
        note={exception.note}
        is_beaten={@upheld == Side.payroll}
      />
    }
    if day.record is some(record) {
      <Source
        name="Payroll's record"
        status={record.status}
        note={record.note}
        is_beaten={@upheld == Side.employee}
      />
    }
    if day.holiday is some(name) {
      <Source name="Legal holiday" status={:away(:holiday)} note={name} is_beaten={@is_answered}/>
    }
    if day.usual is some(status) {
      <Source
        name="Usual week"
        status={status}
        note=""
        is_beaten={@is_answered or day.holiday is not none}
      />
    }
  </dl>
}

view Source(name: Str, status: Status, note: Str, is_beaten: Bool) {
  <div class.beaten={is_beaten}>
    <dt>{name}</dt>
    <dd>
      <StatusChip status={status}/>
      if not note.is_blank() { <span>{note}</span> }
      if is_beaten { <small>"Doesn't count"</small> }
    </dd>
  </div>
}
