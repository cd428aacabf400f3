// The days in each country, against its limit.
import icons { Icon }
import ../../share/statuses { Status }
import ../../share/tiles
import ../../share/totals
import ../../share/totals { Count, Total }
import ../../src/calendars { YearView }
import ./tones { tone }
import ./wording

pub view LimitWarnings(shown: YearView) {
  for total in shown.totals if total.standing().is_warning() {
    <p
      class="alert limit-warning"
      class.danger={total.standing() is :over}
      class.warning={total.standing() is not :over}
    >
      <Icon name={icons.triangle_alert}/>
      {warning(shown, total)}
    </p>
  }
}

fn warning(shown: YearView, total: Total) -> Text {
  (country, limit) = (total.country.label, wording.days(total.limit else 0))
  if totals.crossing_date(shown.days, shown.homes, total) is some(date) {
    "{country}: the limit of {limit} is crossed on {wording.date(date)}."
  } else {
    "{country}: the limit of {limit} may be crossed, depending on the days in dispute."
  }
}

pub view HomeNotice(shown: YearView) {
  live count = totals.days_without_home(shown.days, shown.homes)

  if @count > 0 {
    <p class="alert home-notice">
      <Icon name={icons.house}/>
      if @count == 1 {
        "No home is recorded for 1 day that was or may have been worked abroad, so it counts only where it was worked."
      } else {
        "No home is recorded for {@count} days that were or may have been worked abroad, so they count only where they were worked."
      }
    </p>
  }
}

pub view TotalsPanel(shown: YearView) {
  live leave = totals.days_with(shown.days, :away(:leave))
  live sick = totals.days_with(shown.days, :away(:sick))

  <ul class="totals" aria-label="Days by country">
    for total in shown.totals
        if tiles.concerns_her(total.country, shown.year, shown.days, shown.homes) {
      <CountryTile total={total}/>
    }
    <li class="tone-none">
      <h2>"All days abroad"</h2>
      <p><strong>"{totals.days_abroad(shown.days)}"</strong></p>
      <small>"Outside Luxembourg"</small>
    </li>
    <li class="tone-leave">
      <h2>"Leave"</h2>
      <p><strong>"{@leave}"</strong></p>
      <small>"and {wording.days(@sick)} sick"</small>
    </li>
  </ul>
}

view CountryTile(total: Total) {
  live counted = total.counted

  <li class={tone(Status.worked(total.country))}>
    <h2>{total.country.label}</h2>
    <p>
      <strong>"{@counted.days}"</strong>
      if total.limit is some(limit) { " of {limit}" }
    </p>
    if total.limit is some(limit) { <Gauge counted={@counted} limit={limit}/> }
    <small
      class.danger={total.standing() is :over}
      class.warning={total.standing() is :close | :over_if_disputed}
    >
      {remark(total)}
    </small>
    if total.worked.days != @counted.days { <small>"{total.worked.days} worked there"</small> }
    if @counted.disputed > 0 {
      <small>"{@counted.disputed} more in dispute"</small>
    } else if @counted.declared != @counted.days {
      <small>"{@counted.declared} by the employee's account"</small>
    }
  </li>
}

// The bar grows past the limit's mark when that's crossed.
view Gauge(counted: Count, limit: Int) {
  live whole = F64(max(1, max(limit, counted.days + counted.disputed)))

  <div class="gauge" aria-hidden="true">
    <span class="allowed" style.width="{100.0 * F64(min(counted.days, limit)) / @whole}%"></span>
    <span class="excess" style.width="{100.0 * F64(max(0, counted.days - limit)) / @whole}%"></span>
    <span class="uncertain" style.width="{100.0 * F64(counted.disputed) / @whole}%"></span>
  </div>
}

fn remark(total: Total) -> Text {
  limit = total.limit
    else return if total.country == :luxembourg { "Days worked" } else { "No limit set" }
  if total.counted.days > limit {
    "{wording.days(total.counted.days - limit)} over"
  } else {
    "{wording.days(limit - total.counted.days)} left"
  }
}
