// The form that adds a usual week or edits one.
import calls
import time { Date }
import widgets/dialog
import ../../share/ranges
import ../../share/statuses { Status }
import ../../share/usual_weeks
import ../../share/usual_weeks { Stretch }
import ../../share/years
import ../../src/calendars { YearView }
import ../../src/statements
import ./date_fields { DateRange, backwards }
import ./status_fields { StatusSelect }
import ./wording

pub view WeekDialog(shown: YearView, opened: Stretch?, on.close) {
  var start = opened else suggestion(shown)
  var first: Date? = @start.first
  var last: Date? = @start.last
  var week = @start.week
  live decision = calls.deciding_on(shown.stretches)
  live title = if opened is none { "Add a usual week" } else { "Edit this usual week" }

  live typed = ranges.span_of(@first, @last)
    .map(span => Stretch { first: span.first, last: span.last, week: @week })

  fn save() {
    // The server checks this too, but the decision would stop her first and say to try again.
    usual_weeks.check_still_there(shown.stretches, opened)
    stretch = copy (@typed else fail calls.invalid(backwards))
    await Server.statements.save_week(shown.year, @decision.seen, opened, stretch)
    await on.close()
  }

  <dialog.Dialog aria-label={@title} on.close={on.close()}>
    <form on.submit={await save()}>
      <h2>{@title}</h2>
      <DateRange year={shown.year} first={edit @first} last={edit @last}/>
      <div class="weekday-fields">
        for i, weekday in wording.weekdays key i {
          <label>{weekday} <StatusSelect status={edit @week[i]} blank="It varied"/></label>
        }
      </div>
      if @typed is some(stretch) {
        for other in shown.stretches if other.overlaps(stretch) and other.first != opened?.first {
          <p class="alert">
            "This takes over {wording.span(max(other.first, stretch.first), min(other.last, stretch.last))} from another usual week."
          </p>
        }
      }
      <p class="muted">
        "Holidays, your exceptions and payroll's records override this on their dates."
      </p>
      <footer>
        <button type="button" on.click={on.close()}>"Cancel"</button>
        <button class="primary">"Save week"</button>
      </footer>
    </form>
  </dialog.Dialog>
}

// A new week starts as five days in Luxembourg, over the first part of the year that has no week.
fn suggestion(shown: YearView) -> Stretch {
  gap = years.dates_in(shown.year)
    .first_where(date => not shown.stretches.any(it => it.covers(date)))
  first = gap else years.first_day(shown.year)
  next = shown.stretches.first_where(it => it.first > first)
  last = next?.first.plus_days(-1) else years.last_day(shown.year)
  Stretch { first, last, week: [some(Status.worked(:luxembourg)); 5] }
}
