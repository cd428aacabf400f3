// The weekdays that have no status yet.
import ../../share/days { Day }
import ../../share/ranges { Span }
import ../../share/runs
import ./wording

// A usual week with an open weekday leaves fifty runs, which would bury the rest of the screen.
const runs_shown_at_first = 6

pub view Unexplained(days: List<Day>, on.choose: Span) {
  var shows_all = false
  live gaps = runs.matching(days, day => day.is_unexplained())

  <section class="card stack unexplained-days">
    <header>
      <h2>"Unexplained days"</h2>
      <span class="badge" class.danger={not @gaps.is_empty()}>
        "{@gaps.sum(gap => gap.dates.size)}"
      </span>
    </header>
    if @gaps.is_empty() {
      <p class="muted">"Every weekday has a status."</p>
    } else {
      <ul class="list">
        for i, gap in @gaps if @shows_all or i < runs_shown_at_first {
          <li>
            <button class="link" on.click={on.choose(gap.span())}>
              {wording.span(gap.first, gap.last)}
            </button>
            <span class="muted end">{wording.days(gap.dates.size)}</span>
          </li>
        }
      </ul>
    }
    if not @shows_all and @gaps.size > runs_shown_at_first {
      <button class="ghost small" on.click={@shows_all = true}>
        "Show {@gaps.size - runs_shown_at_first} more"
      </button>
    }
  </section>
}
