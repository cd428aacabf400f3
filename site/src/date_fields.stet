import time { Date }
import ../../share/years
import ../../share/years { Year }
import ./layout { Field }

pub const backwards = "The last day can't be before the first."

// The first and last day of a span in one year.
pub view DateRange(year: Year, edit first: Date?, edit last: Date?) {
  live earliest = "{years.first_day(year)}"
  live latest = "{years.last_day(year)}"

  <div class="date-range">
    <Field
      label="First day"
      type="date"
      min={@earliest}
      max={@latest}
      value={edit @first}
      required
    />
    <Field label="Last day" type="date" min={@earliest} max={@latest} value={edit @last} required/>
  </div>
}
