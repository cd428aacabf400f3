// The days on which the two accounts differ, with both versions side by side.
import calls
import icons { Icon }
import ../../share/days { Day, Review, Side, Versions }
import ../../share/runs
import ../../share/runs { Run }
import ../../share/statuses { Entry, Note }
import ../../src/calendars { YearView }
import ../../src/payroll
import ./tones { StatusChip }
import ./wording

pub view Disagreements(shown: YearView) {
  live listed = runs.of(shown.days, day => (try day.disagreement(), day.current_review()))

  if not @listed.is_empty() {
    <section class="card stack" aria-label="Disagreements">
      <header>
        <h2>"Where the accounts disagree"</h2>
        if not is_ready_for_review(shown) {
          <small class="muted">"Payroll reviews these once the year is confirmed."</small>
        }
      </header>
      for (run, (versions, review)) in @listed key run.first {
        <Disagreement shown={shown} run={run} versions={versions} review={review}/>
      }
    </section>
  }
}

fn is_ready_for_review(shown: YearView) -> Bool { shown.has_left or shown.stage.is_confirmed() }

view Disagreement(shown: YearView, run: Run, versions: Versions, review: Review?) {
  live dates = wording.span(run.first, run.last)
  live decision = calls.deciding_on(shown.days.filter(day => run.dates.has(day.date)))
  live may_review = shown.side is :payroll and is_ready_for_review(shown)
  var reason = ""

  fn count(side: Side) {
    note = Note.of(@reason.trim()) else fail calls.invalid("Keep the reason to 200 characters.")
    await Server.payroll.review(shown.employee_id, shown.year, @decision.seen, side, note)
    @reason = ""
  }

  <div class="disagreement" role="group" aria-label={@dates} tabindex="-1">
    <div class="when">
      <strong>{@dates}</strong>
      <small class="muted">{wording.days(run.dates.size)}</small>
    </div>
    for (side, entry) in [(Side.employee, versions.exception), (Side.payroll, versions.record)]
        key side {
      speaker = speaker_of(shown, side)
      <Version speaker={speaker} entry={entry} is_counted={review?.counted == side}>
        if @may_review and review?.counted != side {
          <button
            class="small"
            aria-label="Count {entry.status.label()} for {@dates}"
            on.click={await count(side)}
          >
            if review is none { "Count this" } else { "Count this instead" }
          </button>
        } else if @may_review and not @reason.is_blank() {
          <button class="small" aria-label="Save reason for {@dates}" on.click={await count(side)}>
            "Save reason"
          </button>
        }
      </Version>
    }
    if review is some(given) {
      <p class="verdict muted">
        "Reviewed by {given.clerk_name}"
        if not given.reason.is_blank() { ": {given.reason}" }
      </p>
    }
    if @may_review {
      <input
        class="verdict"
        aria-label="Reason for {@dates}"
        placeholder="A reason for your choice, which {shown.name} will see (optional)"
        value={edit @reason}
      />
    }
  </div>
}

fn speaker_of(shown: YearView, side: Side) -> Text {
  match (side, shown.side) {
    (:payroll, _) => "Payroll says"
    (:employee, :employee) => "You say"
    (:employee, :payroll) => "{shown.name} says"
  }
}

view Version(speaker: Str, entry: Entry, is_counted: Bool, children: view()) {
  <div class="version" class.counted={is_counted}>
    <div>
      <p><span class="muted">"{speaker} "</span><StatusChip status={entry.status}/></p>
      if not entry.note.is_blank() { <p>{entry.note}</p> }
    </div>
    if is_counted {
      <span class="badge success"><Icon name={icons.check}/>"Counted"</span>
    }
    children()
  </div>
}
