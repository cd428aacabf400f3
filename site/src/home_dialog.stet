// The form that adds a home or changes one.
import calls
import widgets/dialog
import ../../share/countries { Country }
import ../../share/homes { Home }
import ../../src/calendars { YearView }
import ../../src/housing
import ./layout { Field }

pub view HomeDialog(shown: YearView, opened: Home?, on.close) {
  live decision = calls.deciding_on(shown.homes_revision)
  live title = if opened is none { "Add a home" } else { "Change this home" }

  fn save(home: Home) {
    // The server checks this too, but the decision would stop the clerk first and say to try again.
    shown.homes.check_still_there(opened)
    await Server.housing.save_home(shown.employee_id, @decision.seen, opened, home)
    await on.close()
  }

  <dialog.Dialog aria-label={@title} on.close={on.close()}>
    // allow(unchecked-edit): the save is refused if any of her homes has changed since it was shown.
    <form on.submit={await save(form)}>
      <h2>{@title}</h2>
      <label>
        "Country"
        <select name="country" value={opened?.country.name else ""} required>
          <option value="">"Choose a country"</option>
          for country in Country.all if country != :elsewhere key country {
            <option value={country}>{country.label}</option>
          }
        </select>
      </label>
      <Field
        label="First day"
        name="first"
        type="date"
        min="2000-01-01"
        max="2099-12-31"
        value={opened.map(home => "{home.first}") else ""}
        required
      />
      <p class="muted">
        "A home lasts until the next one begins, so this can change the counts of other years too."
      </p>
      <footer>
        <button type="button" on.click={on.close()}>"Cancel"</button>
        <button class="primary">"Save home"</button>
      </footer>
    </form>
  </dialog.Dialog>
}
