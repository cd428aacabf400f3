// Where a clerk sets a year's limits.
import calls
import editing { Draft }
import icons { Icon }
import widgets/dialog
import widgets/toasts
import ../../share/countries { Country, Limit }
import ../../share/years { Year }
import ../../src/limits
import ./layout { Field, Shell, YearSwitch }

view LimitsScreen(year: Year) at "/limits/{year}" in Shell {
  live saved = await Server.limits.list(year)

  <title>"Limits for {year}"</title>
  <header>
    <hgroup>
      <h1>"Limits"</h1>
      <p>
        "The most days that an employee may work in each country outside Luxembourg. If she lives there, her other days abroad count too."
      </p>
    </hgroup>
    <YearSwitch year={year} earlier="/limits/{year - 1}" later="/limits/{year + 1}"/>
  </header>
  <div class="columns">
    <div class="wide">
      if @saved.limits.is_empty() {
        <div class="empty">
          <h2>"{year} has no limits yet"</h2>
          <p>"Days abroad are counted, but nobody is warned about them."</p>
          if @saved.may_copy {
            <button on.click={await Server.limits.copy_year_before(year)}>
              "Copy the limits of {year - 1}"
            </button>
          }
        </div>
      }
      <ul class="list limits" tabindex="-1">
        for limit in @saved.limits { <LimitRow year={year} limit={limit}/> }
      </ul>
    </div>
    <NewLimitForm year={year} limits={@saved.limits}/>
  </div>
}

view LimitRow(year: Year, limit: Limit) {
  live country = limit.country.label
  live decision = calls.deciding_on(limit)
  var draft = Draft.of(limit.days)

  <li>
    <div>
      <strong>{@country}</strong>
      <small>"Day {limit.days + 1} crosses the limit"</small>
    </div>
    <form
      class="row"
      edits={edit @draft}
      key={limit.country}
      on.submit={
        await Server.limits.change(year, limit.country, form)
        toasts.show("The limit for {@country} is saved.", kind: :success)
      }
    >
      <div>
        <input type="number" aria-label="Limit for {@country}" value={edit @draft} required/>
      </div>
      <button aria-label="Save the limit for {@country}">"Save"</button>
    </form>
    <button
      class="ghost icon"
      aria-label="Remove the limit for {@country}"
      on.click={
        question = "Remove the limit for {@country} in {year}?"
        if await dialog.confirm(question, accept: "Remove", is_destructive: true) {
          await Server.limits.remove(year, @decision.seen)
        }
      }
    >
      <Icon name={icons.trash}/>
    </button>
  </li>
}

view NewLimitForm(year: Year, limits: List<Limit>) {
  live unlimited = Country.all.filter(country => {
    country != :luxembourg and not limits.any(limit => limit.country == country)
  })

  <form
    class="card"
    on.submit={
      await Server.limits.add(year, form)
      form.reset()
    }
  >
    <h2>"Add a limit"</h2>
    <label>
      "Country"
      <select name="country">
        for country in @unlimited key country { <option value={country}>{country.label}</option> }
      </select>
    </label>
    <Field label="Days a year" name="days" type="number" required/>
    <footer><button class="primary">"Add limit"</button></footer>
  </form>
}
