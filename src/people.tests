import test_tabs { css, open_tab }
import server/scenarios { TestClient, anonymous, checkpoint, stored_rows }
import ./helpers { day_of, entry, id_of, invited, mailed_code, pick, set_records, signed_in }
import ./main { play }
import ./people
import ./reset
import ./roles { Role }
import ./team

test "an admin invites someone as a clerk, demotes them, and disables them"
    with scenarios, test_tabs {
  play(() => {
    (tab, since) = (signed_in("admin").open_tab("/account"), checkpoint())
    tab.click("People")
    tab.type("Their name", "ann")
    tab.type("Their email", "ann@example.com")
    tab.type("Their role", "clerk")
    tab.click("Invite")
    anonymous().send(Server.reset.set_password(mailed_code("ann", since), "a-password"))

    ann = signed_in("ann")
    expect ann.send(Server.people.list()).size == 2
    tab.click("Change ann@example.com")
    tab.click("Make employee")
    expect ann.send(Server.people.list()) fails e and e.kind is :forbidden
    tab.click("Change ann@example.com")
    tab.click("Disable")
    expect ann.send(Server.people.list()) fails e and e.kind is :signed_out
  })
}

test "a clerk can't give a role, or change their equals or an admin" with scenarios {
  play(() => {
    ((ann, _), _) = (invited("ann", :clerk), invited("bo", :clerk))
    inviting = Server.people.invite("cy", "cy@example.com", :clerk)
    expect ann.send(inviting) fails e and e.kind is :forbidden
    for person in ann.send(Server.people.list()) {
      expect ann.send(Server.people.set_disabled(person.id, true)) fails e and e.kind is :forbidden
    }
  })
}

test "a clerk can't change an employee's role, or rename her by inviting her again" with scenarios {
  play(() => {
    ((paul, _), (_, ann_id)) = (invited("paul", :clerk), invited("ann"))
    expect paul.send(
      Server.people.set_role(ann_id, each(Role.employee, Role.clerk, Role.admin))
    ) fails e and e.kind is :forbidden
    expect paul.send(Server.people.invite("Amy", "ann@example.com", :employee)) fails _
    expect paul.send(Server.people.list()).map(it => "{it.name} {it.role.name}")
      == ["Admin admin", "paul clerk", "ann employee"]
  })
}

test "an admin can disable another, even the first, but not themselves" with scenarios {
  play(() => {
    ((ann, ann_id), first) = (invited("ann", :admin), signed_in("admin"))
    ann.send(Server.people.set_disabled(id_of(ann, "admin"), true))
    expect first.send(Server.people.list()) fails e and e.kind is :signed_out
    expect ann.send(Server.people.set_disabled(ann_id, true)) fails e and e.kind is :forbidden
  })
}

test "leave can be recorded for someone who is only invited, and she can then be withdrawn"
    with scenarios, test_tabs {
  play(() => {
    clerk = signed_in("admin")
    clerk.send(Server.people.invite("ann", "ann@example.com", :employee))
    ann_id = id_of(clerk, "ann")
    set_records(clerk, ann_id, ["03-02"], entry("Lv"))
    tab = clerk.open_tab("/people")
    tab.click("Change ann@example.com")
    tab.click("Withdraw the invitation")
    tab.click("Withdraw")
    expect clerk.send(Server.team.overview(2026)).employees.is_empty()
    expect set_records(clerk, ann_id, ["03-02"], none) fails e and e.kind is :not_found
  })
}

test "withdrawing someone who is disabled leaves no row about her" with scenarios {
  play(() => {
    clerk = signed_in("admin")
    clerk.send(Server.people.invite("ann", "ann@example.com", :employee))
    clerk.send(Server.people.set_disabled(id_of(clerk, "ann"), true))
    expect stored_rows("invitations").size == 1 and stored_rows("departures").size == 1
    clerk.send(Server.people.withdraw(id_of(clerk, "ann")))
    expect stored_rows("invitations").is_empty() and stored_rows("departures").is_empty()
  })
}

test "someone who has accepted can't be withdrawn, and keeps her records" with scenarios {
  play(() => {
    ((ann, ann_id), clerk) = (invited("ann"), signed_in("admin"))
    set_records(clerk, ann_id, ["03-02"], entry("Lv"))
    expect clerk.send(Server.people.withdraw(ann_id)) fails _
    expect day_of(ann, "03-02").record == entry("Lv")
  })
}

test "a clerk can record leave for someone who left before anything was entered"
    with scenarios, test_tabs {
  play(() => {
    ((_, ann_id), clerk) = (invited("ann"), signed_in("admin"))
    clerk.send(Server.people.set_disabled(ann_id, true))
    tab = clerk.open_tab("/people")
    tab.click("ann")
    tab.click("Mar 2: Unexplained")
    pick(tab, "Leave")
    tab.click("Save 1 day")
    expect clerk.send(Server.team.overview(2026)).employees.map(it => it.name) == ["ann"]
    expect tab.is_visible("Mar 2: Leave")
  })
}

test "a clerk can get to anyone's year by its link, whatever their role and state"
    with scenarios, test_tabs {
  play(() => {
    ((paul, _), admin) = (invited("paul", :clerk), signed_in("admin"))
    role = each(Role.employee, Role.clerk, Role.admin)
    has_accepted = each(true, false)
    if has_accepted {
      _ = invited("ann", role)
    } else {
      admin.send(Server.people.invite("ann", "ann@example.com", role))
    }

    ann_id = id_of(admin, "ann")
    admin.send(Server.people.set_disabled(ann_id, each(false, true)))
    expect ["/team/2026", "/people"].any(address => {
      paul.open_tab(address).count(css("main a[href='/team/2026/{ann_id}']")) == 1
    })
  })
}
