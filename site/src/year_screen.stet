// One employee's year, as she sees it and as a clerk does.
import icons { Icon }
import ../../share/ranges { Choice }
import ../../share/years { Year }
import ../../src/calendars
import ../../src/calendars { YearView }
import ./calendar { Calendar, Legend }
import ./day_dialog { DayDialog }
import ./disagreements { Disagreements }
import ./downloads
import ./downloads { DownloadButton }
import ./entry_list { EntryList }
import ./homes_panel { HomesPanel }
import ./layout { Shell, YearSwitch }
import ./progress { Progress }
import ./totals_panel { HomeNotice, LimitWarnings, TotalsPanel }
import ./unexplained { Unexplained }
import ./weeks_panel { UsualWeeks }

view MyYear(year: Year) at "/years/{year}" in Shell {
  live shown = await Server.calendars.mine(year)

  <title>"Your {year}"</title>
  <header>
    <hgroup>
      <h1>"Where did you work in {year}?"</h1>
      <p class="print-only">{@shown.name}</p>
      <p class="hint">
        "Describe your usual week. Then click a day that was different, or drag over several."
      </p>
    </hgroup>
    <Copies shown={@shown}/>
    <YearSwitch year={year} earlier="/years/{year - 1}" later="/years/{year + 1}"/>
  </header>
  <YearBody shown={@shown}/>
}

view TheirYear(year: Year, id: Text) at "/team/{year}/{id}" in Shell {
  live shown = await Server.calendars.of_employee(id, year)

  <title>"{@shown.name}, {year}"</title>
  <header>
    <hgroup>
      <h1>{@shown.name}</h1>
      <p class="hint">
        match @shown.side {
          :payroll => "To record leave or travel, click a day or drag over several."
          :employee => "This is your own year, so another clerk keeps its records."
        }
      </p>
    </hgroup>
    <Copies shown={@shown}/>
    <YearSwitch year={year} earlier="/team/{year - 1}/{id}" later="/team/{year + 1}/{id}"/>
  </header>
  <YearBody shown={@shown}/>
}

view Copies(shown: YearView) {
  <button class="ghost wide-only" on.click={Window.print()}>
    <Icon name={icons.printer}/>"Print"
  </button>
  <DownloadButton on.click={downloads.save_year(shown)}/>
}

view YearBody(shown: YearView) {
  var chosen: Choice? = none

  <Progress shown={shown}/>
  <LimitWarnings shown={shown}/>
  <HomeNotice shown={shown}/>
  <TotalsPanel shown={shown}/>
  <div class="year">
    <aside class="stack">
      <UsualWeeks shown={shown} may_edit={shown.side is :employee and shown.confirmed_at is none}/>
      <Unexplained days={shown.days} on.choose={@chosen = Choice { span: value }}/>
      <HomesPanel shown={shown}/>
    </aside>
    <div class="stack">
      <Disagreements shown={shown}/>
      <section class="card stack" aria-label="Calendar">
        <Calendar days={shown.days} on.choose={@chosen = Choice { span: value }}/>
        <Legend/>
      </section>
      <div class="both-sides">
        whose = if shown.side is :employee { "Your" } else { "{shown.name}'s" }
        <EntryList
          days={shown.days}
          side={:employee}
          title="{whose} exceptions"
          on.choose={@chosen = value}
        />
        <EntryList
          days={shown.days}
          side={:payroll}
          title="Payroll's records"
          on.choose={@chosen = value}
        />
      </div>
    </div>
  </div>
  if @chosen is some(opened) {
    <DayDialog key={opened.span.first} shown={shown} opened={opened} on.close={@chosen = none}/>
  }
}
