// The days in each country, against its limit.
import icons { Icon }
import ../../share/days { Day }
import ../../share/statuses { Status }
import ../../share/totals
import ../../share/totals { Total }
import ../../src/calendars { YearView }
import ./tones { tone }
import ./wording

pub view LimitWarnings(shown: YearView) {
  for total in shown.totals if total.standing().is_warning() {
    <p
      class="alert limit-warning"
      class.danger={total.standing() is :over}
      class.warning={total.standing() is not :over}
    >
      <Icon name={icons.triangle_alert}/>
      {warning(shown.days, total)}
    </p>
  }
}

fn warning(calendar: [Day], total: Total) -> Text {
  (country, limit) = (total.country.label, wording.days(total.limit else 0))
  if totals.crossing_date(calendar, total) is some(date) {
    "{country}: the limit of {limit} is crossed on {wording.date(date)}."
  } else {
    "{country}: the limit of {limit} may be crossed, depending on the days in dispute."
  }
}

pub view TotalsPanel(shown: YearView) {
  live leave = totals.days_with(shown.days, :away(:leave))
  live sick = totals.days_with(shown.days, :away(:sick))

  <ul class="totals" aria-label="Days by country">
    for total in shown.totals { <CountryTile total={total}/> }
    <li class="tone-none">
      <h2>"All days abroad"</h2>
      <p><strong>"{totals.days_abroad(shown.days)}"</strong></p>
      <small>"Outside Luxembourg"</small>
    </li>
    <li class="tone-leave">
      <h2>"Leave"</h2>
      <p><strong>"{@leave}"</strong></p>
      <small>"and {wording.days(@sick)} sick"</small>
    </li>
  </ul>
}

view CountryTile(total: Total) {
  <li class={tone(Status.worked(total.country))}>
    <h2>{total.country.label}</h2>
    <p>
      <strong>"{total.days}"</strong>
      if total.limit is some(limit) { " of {limit}" }
    </p>
    if total.limit is some(limit) { <Gauge total={total} limit={limit}/> }
    <small
      class.danger={total.standing() is :over}
      class.warning={total.standing() is :close | :over_if_disputed}
    >
      {remark(total)}
    </small>
    if total.disputed > 0 {
      <small>"{total.disputed} more in dispute"</small>
    } else if total.declared != total.days {
      <small>"{total.declared} by the employee's account"</small>
    }
  </li>
}

// The bar grows past the limit's mark when that's crossed.
view Gauge(total: Total, limit: Int) {
  live whole = F64(max(1, max(limit, total.days + total.disputed)))

  <div class="gauge" aria-hidden="true">
    <span class="allowed" style.width="{100.0 * F64(min(total.days, limit)) / @whole}%"></span>
    <span class="excess" style.width="{100.0 * F64(max(0, total.days - limit)) / @whole}%"></span>
    <span class="uncertain" style.width="{100.0 * F64(total.disputed) / @whole}%"></span>
  </div>
}

fn remark(total: Total) -> Text {
  limit = total.limit
    else return if total.country == :luxembourg { "Days worked" } else { "No limit set" }
  if total.days > limit {
    "{wording.days(total.days - limit)} over"
  } else {
    "{wording.days(limit - total.days)} left"
  }
}
