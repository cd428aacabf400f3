// The year as twelve months of colored squares. A click chooses a day, and a drag chooses several.
import locale
import time { Date }
import ../../share/days { Day }
import ../../share/ranges { Span }
import ../../share/statuses { Status }
import ../../share/years
import ./tones { tone }

pub view Calendar(days: List<Day>, on.choose: Span) {
  // The Tab key stops at one day only, and the arrows move from there.
  var current = days[0].date
  var dragged_from: Date? = none
  live dragged =
    @dragged_from.map(from => Span { first: min(from, @current), last: max(from, @current) })

  fn finish_drag() {
    span = copy (@dragged else return)
    @dragged_from = none
    if span.first != span.last { on.choose(span) }
  }

  fn move_focus(key: KeyEvent) {
    next = @current.plus_days(days_moved_by(key.key) else return) else return
    key.prevent_default()
    if next.year == @current.year { Window.focus("day-{next.day_of_year()}") }
  }

  <div
    class="months"
    on.keydown={move_focus(event)}
    on.pointerup={finish_drag()}
    on.pointerleave={@dragged_from = none}
  >
    for month in 1..=12 {
      <Month days={days.filter(day => day.date.month == month)}>
        view square(day) {
          <Square
            day={day}
            is_dragged={@dragged is some(span) and span.first <= day.date <= span.last}
            tabindex={if day.date == @current { 0 } else { -1 }}
            on.focus={@current = day.date}
            on.click={on.choose(Span { first: day.date, last: day.date })}
            on.pointerdown={
              @current = day.date
              if event.button == 0 and not event.touch { @dragged_from = day.date }
            }
            on.pointerenter={if @dragged_from is not none { @current = day.date }}
          />
        }
      </Month>
    }
  </div>
}

table days_moved_by(key: Str) -> Int? {
  "ArrowLeft"  => -1
  "ArrowRight" => 1
  "ArrowUp"    => -7
  "ArrowDown"  => 7
  else         => none
}

view Month(days: List<Day>, square: view(Day)) {
  live name = locale.date(days[0].date, :month)

  <div class="month" role="group" aria-label={@name}>
    <h3>{@name}</h3>
    for i, initial in ["M", "T", "W", "T", "F", "S", "S"] key i {
      <span class="weekday" aria-hidden="true">{initial}</span>
    }
    for _ in 1..days[0].date.weekday() { <span></span> }
    for day in days { square(day) }
  </div>
}

view Square(day: Day, is_dragged: Bool, ...button) {
  <button
    id="day-{day.date.day_of_year()}"
    class="plain day {tone(day.counted_status())}"
    class.unexplained={day.is_unexplained()}
    class.dated={day.exception is not none or day.record is not none}
    class.disputed={day.is_in_dispute()}
    class.dragged={is_dragged}
    aria-label="{locale.date(day.date, :month_and_day)}: {summary(day)}"
    data-tip={summary(day)}
    ...
  >
    "{day.date.day}"
    <small>{mark(day)}</small>
  </button>
}

fn summary(day: Day) -> Text {
  if day.is_in_dispute() and day.disagreement() is some(versions) {
    return "{versions.exception.status.label()} or {versions.record.status.label()}, in dispute"
  }

  status = day.counted_status()
    else return if years.is_weekend(day.date) { "Weekend" } else { "Unexplained" }
  if status is :away(:holiday) and day.holiday is some(name) { name } else { status.label() }
}

// Color alone wouldn't do for everyone. Luxembourg has no mark, so that the rest stand out.
fn mark(day: Day) -> Text {
  if day.is_unexplained() { return "?" }
  if day.is_in_dispute() { return "≠" }
  match day.counted_status() {
    none | some(:worked(:luxembourg)) => ""
    some(status) => status.code()
  }
}

pub view Legend() {
  <ul class="legend" aria-label="Key to the calendar">
    for status in keyed_statuses key status.code() {
      <li><span class="swatch {tone(status)}"></span>{status.label()}</li>
    }
    <li><span class="swatch tone-off"></span>"Holiday or day off"</li>
    <li><span class="swatch unexplained"></span>"Unexplained"</li>
    <li><span class="swatch disputed"></span>"In dispute"</li>
    <li><span class="swatch dated tone-luxembourg"></span>"Exception or record"</li>
  </ul>
}

const keyed_statuses: List<Status> = [
  :worked(:luxembourg), :worked(:belgium), :worked(:france), :worked(:germany), :worked(:elsewhere),
  :away(:leave), :away(:sick),
]
