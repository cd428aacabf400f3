// One side's answers about dates, with a line for each run of them.
import ../../share/days { Day, Side }
import ../../share/ranges { Choice }
import ../../share/runs
import ./tones { StatusChip }
import ./wording

pub view EntryList(days: List<Day>, side: Side, title: Str, on.choose: Choice) {
  live listed = runs.of(days, day => day.entry_of(side))

  <section class="card stack entries" aria-label={title}>
    <header><h2>{title}</h2></header>
    if @listed.is_empty() {
      <p class="muted">"There are none yet."</p>
    } else {
      <ul class="list" tabindex="-1">
        for (run, entry) in @listed key run.first {
          <li>
            <div>
              <button class="link" on.click={on.choose(run.as_line(side, entry))}>
                {wording.span(run.first, run.last)}
              </button>
              <small>
                {wording.days(run.dates.size)}
                if not entry.note.is_blank() { " · {entry.note}" }
              </small>
            </div>
            <StatusChip status={entry.status}/>
          </li>
        }
      </ul>
    }
  </section>
}
