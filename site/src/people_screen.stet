// The clerks' list of accounts. For anyone else the query is refused, and they get the error page.
import avatar { Avatar }
import icons { Icon }
import widgets/dialog
import widgets/menus
import widgets/toasts
import ../../share/years { Year }
import ../../src/account
import ../../src/people { Person }
import ../../src/roles { Role }
import ./layout { Field, Shell }

view PeopleScreen() at "/people" in Shell {
  live everyone = await Server.people.list()
  live me = await Server.account.me()

  <title>"People"</title>
  <header>
    <hgroup>
      <h1>"People"</h1>
      <p>"Employees see only their own days. Clerks and admins see everyone's."</p>
    </hgroup>
  </header>
  <div class="columns">
    <ul class="list wide people">
      for person in @everyone {
        <PersonRow person={person} year={@me.usual_year} is_admin={@me.is_admin}/>
      }
    </ul>
    <InvitationForm is_admin={@me.is_admin}/>
  </div>
}

view InvitationForm(is_admin: Bool) {
  <form
    class="card"
    on.submit={
      await Server.people.invite(form)
      form.reset()
      toasts.show("The invitation is on its way.", kind: :success)
    }
  >
    <h2>"Invite someone"</h2>
    <Field label="Their name" name="name" required autocomplete="off"/>
    <Field label="Their email" name="email" type="email" required autocomplete="off"/>
    <label>
      "Their role"
      <select name="role">
        for role in Role.all.filter(it => is_admin or it is :employee) key role {
          <option value={role}>{role.name}</option>
        }
      </select>
    </label>
    if is_admin {
      <p class="muted">"An admin can demote or disable any other admin, including you."</p>
    }
    <footer><button class="primary">"Invite"</button></footer>
  </form>
}

// The team's list leaves some people out, so this has the only link to their years.
view PersonRow(person: Person, year: Year, is_admin: Bool) {
  <li tabindex="-1">
    <Avatar name={person.name}/>
    <div>
      <a href="/team/{year}/{person.id}">{person.name}</a>
      <small>
        "{person.email} · {person.role.name}"
        if person.needs_new_invitation {
          " · needs a new invitation"
        } else if person.is_invited {
          " · invited"
        }
        if person.is_disabled { " · disabled" }
      </small>
    </div>
    if person.may_change { <PersonMenu person={person} is_admin={is_admin}/> }
  </li>
}

view PersonMenu(person: Person, is_admin: Bool) {
  fn withdraw() {
    detail = "Any leave, travel and homes that are recorded for them are deleted too."
    if await dialog.confirm(
      "Withdraw {person.name}'s invitation?",
      detail: detail,
      accept: "Withdraw",
      is_destructive: true,
    ) {
      await Server.people.withdraw(person.id)
    }
  }

  <menus.Menu class="ghost icon" aria-label="Change {person.email}">
    view label() { <Icon name={icons.ellipsis}/> }
    for role in Role.all.filter(it => is_admin and it != person.role) key role {
      <menus.MenuItem on.click={await Server.people.set_role(person.id, role)}>
        "Make {role.name}"
      </menus.MenuItem>
    }
    <menus.MenuItem on.click={await Server.people.set_disabled(person.id, not person.is_disabled)}>
      if person.is_disabled { "Enable" } else { "Disable" }
    </menus.MenuItem>
    if person.is_invited {
      <menus.MenuItem on.click={await withdraw()}>"Withdraw the invitation"</menus.MenuItem>
    }
  </menus.Menu>
}
