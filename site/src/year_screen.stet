// One employee's year.
import ../../share/runs { Span }
import ../../share/years { Year }
import ../../src/calendars
import ../../src/calendars { YearView }
import ./calendar { Calendar, Legend }
import ./day_dialog { DayDialog }
import ./entry_list { EntryList }
import ./layout { Shell, YearSwitch }
import ./totals_panel { LimitWarnings, TotalsPanel }
import ./unexplained { Unexplained }
import ./weeks_panel { UsualWeeks }

view MyYear(year: Year) at "/years/{year}" in Shell {
  live shown = await Server.calendars.mine(year)

  <title>"Your {year}"</title>
  <header>
    <hgroup>
      <h1>"Where did you work in {year}?"</h1>
      <p>"Describe your usual week, and then choose the days that were different."</p>
    </hgroup>
    <YearSwitch year={year} earlier="/years/{year - 1}" later="/years/{year + 1}"/>
  </header>
  <YearBody shown={@shown}/>
}

view YearBody(shown: YearView) {
  var chosen: Span? = none

  <LimitWarnings shown={shown}/>
  <TotalsPanel shown={shown}/>
  <div class="year">
    <aside class="stack">
      <UsualWeeks shown={shown} may_edit={true}/>
      <Unexplained days={shown.days} on.choose={@chosen = value}/>
      <EntryList
        days={shown.days}
        side={:employee}
        title="Your exceptions"
        on.choose={@chosen = value}
      />
    </aside>
    <section class="card stack" aria-label="Calendar">
      <Calendar days={shown.days} on.choose={@chosen = value}/>
      <Legend/>
    </section>
  </div>
  if @chosen is some(span) {
    <DayDialog key={span.first} shown={shown} span={span} on.close={@chosen = none}/>
  }
}
