// How far along the year is, with the employee's buttons to confirm and reopen it.
import calls
import locale
import widgets/dialog
import widgets/toasts
import ../../share/confirming
import ../../share/confirming { Change }
import ../../share/runs
import ../../share/years { Year }
import ../../src/calendars { YearView }
import ../../src/statements
import ./stage_badge { StageBadge }
import ./wording

pub view Progress(shown: YearView) {
  <div class="progress">
    <StageBadge stage={shown.stage} has_left={shown.has_left}/>
    <div class="progress-text">
      <p role="status">
        {if shown.side is :employee { to_employee(shown) } else { to_clerk(shown) }}
      </p>
      if not shown.changes_since.is_empty() { <Changes shown={shown}/> }
    </div>
    if shown.side is :employee {
      if shown.confirmed_at is some(at) { <ReopenButton year={shown.year} confirmed_at={at}/> }
      if not shown.stage.is_confirmed() { <ConfirmButton shown={shown}/> }
    }
  </div>
}

fn to_employee(shown: YearView) -> Text {
  match shown.stage {
    :not_started | :in_progress => shown.obstacle?.message()
      else "Every weekday has a status. Look the year over, and confirm it."
    :out_of_date if shown.obstacle is none => "Payroll's records have changed since you confirmed. Confirm again if they're right, or reopen the year."
    :out_of_date =>
      "Payroll's records have changed since you confirmed. Reopen the year to finish it."
    :to_review =>
      "You confirmed on {confirmed_on(shown)}. Payroll has {in_dispute(shown)} to review."
    :complete => "You confirmed on {confirmed_on(shown)}. There's nothing left to do."
  }
}

fn to_clerk(shown: YearView) -> Text {
  match shown.stage {
    :not_started => "{shown.name} hasn't entered anything for {shown.year}."
    :in_progress => "{shown.name} hasn't confirmed {shown.year} yet."
    :out_of_date => "The records have changed since {shown.name} confirmed, so the year has to be confirmed again."
    :to_review =>
      "{shown.name} confirmed on {confirmed_on(shown)}. You have {in_dispute(shown)} to review."
    :complete => "{shown.name} confirmed on {confirmed_on(shown)}. There's nothing left to do."
  }
}

fn confirmed_on(shown: YearView) -> Text { locale.moment_date(shown.confirmed_at else return "") }

fn in_dispute(shown: YearView) -> Text {
  wording.days(shown.days.count(day => day.is_in_dispute()))
}

view Changes(shown: YearView) {
  live changes = Map.of(shown.changes_since, change => (change.date, describe(change)))

  <ul class="changes">
    for (run, text) in runs.of(shown.days, day => @changes.get(day.date)) key run.first {
      <li>"{wording.span(run.first, run.last)}: {text}"</li>
    }
  </ul>
}

fn describe(change: Change) -> Text {
  "was {change.was?.label() else "blank"}, now {change.now?.label() else "blank"}"
}

view ConfirmButton(shown: YearView) {
  live decision = calls.deciding_on(confirming.account_of(shown.days))

  fn confirm() {
    // This is read before she's asked, since she may reopen the year elsewhere before she answers.
    // allow(unchecked-edit): what she reads is the account, so a refreshed screen may confirm.
    revision = calls.Seen.of(shown.revision)
    if await dialog.confirm(
      "Is this where you worked in {shown.year}?",
      detail: declaration(shown),
      accept: "Yes, confirm",
    ) {
      await Server.statements.confirm(shown.year, @decision.seen, revision)
      toasts.show("Thank you. {shown.year} is confirmed.", kind: :success)
    }
  }

  <button class="primary" disabled={shown.obstacle is not none} on.click={await confirm()}>
    "Confirm {shown.year}"
  </button>
}

// This goes by her own account, so it includes her version of each day on which payroll disagrees.
fn declaration(shown: YearView) -> Text {
  lines = shown.totals.filter(total => total.counted.declared > 0).map(total => {
    (counted, worked) = (total.counted.declared, total.worked.declared)
    detail: Text = if counted == worked { "" } else { " against its limit ({worked} worked there)" }
    is_over = total.limit is some(limit) and counted > limit
    "{total.country.label}: {wording.days(counted)}{detail}{if is_over { ", which is over the limit" } else { "" }}."
  })

  if lines.is_empty() { "No days were worked." } else { lines.join(" ") }
}

view ReopenButton(year: Year, confirmed_at: Moment) {
  live decision = calls.deciding_on(confirmed_at)

  fn reopen() {
    detail = "Payroll will see it as in progress until you confirm it again."
    if await dialog.confirm("Reopen {year}?", detail: detail, accept: "Yes, reopen") {
      await Server.statements.reopen(year, @decision.seen)
    }
  }

  <button on.click={await reopen()}>"Reopen"</button>
}
