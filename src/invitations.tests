// Scenes about the invitations of someone who is then disabled or demoted.
import test_tabs { css, open_tab }
import server/scenarios { TestClient, anonymous, checkpoint, kill, start, wait }
import ./account { mailed_code, signed_in }
import ./main { play }
import ./office { day_of, entry, set_records }
import ./people { id_of, invited }
import ./reset
import ./roles { Role }

with scenarios

// Returns the code in the link that's mailed.
fn invite(sender: TestClient, name: Str, role: Role) -> Text {
  since = checkpoint()
  sender.send(Server.people.invite(name, "{name}@example.com", role))
  mailed_code(name, since)
}

// Asks for a password reset, which is mailed at most every ten minutes.
fn reset_code(name: Str) -> Text {
  wait(11m)
  since = checkpoint()
  anonymous().send(Server.reset.send_link("{name}@example.com"))
  mailed_code(name, since)
}

// This tries to sign in even after a refusal, which mustn't have set the password.
fn gets_in(name: Str, code: Str) -> Bool {
  is_set = anonymous().post_call(Server.reset.set_password(code, "a-password")).status() == 200
  signing_in = Server.account.sign_in("{name}@example.com", "a-password")
  expect (anonymous().post_call(signing_in).status() == 200) == is_set
  is_set
}

test "an admin who is removed can't get back in by inviting her other address" {
  play(() => {
    ((eve, eve_id), admin) = (invited("eve", :admin), signed_in("admin"))
    link = invite(eve, "eve2", :admin)
    admin.send(
      each(Server.people.set_disabled(eve_id, true), Server.people.set_role(eve_id, :clerk))
    )
    kill()
    start([])
    expect not gets_in("eve2", link)
  })
}

test "an invitation ends with the role that it needed, for good, and a new one works"
    with test_tabs {
  play(() => {
    ((eve, eve_id), (paul, _), admin) =
      (invited("eve", :admin), invited("paul", :clerk), signed_in("admin"))
    (zoes_link, yans_link) = (invite(eve, "zoe", :admin), invite(eve, "yan", :employee))
    set_records(paul, id_of(paul, "yan"), ["03-02"], entry("Lv"))

    admin.send(Server.people.set_role(eve_id, :clerk))
    expect not gets_in("zoe", zoes_link) and not gets_in("zoe", reset_code("zoe"))
    office = admin.open_tab("/people")
    expect office.texts(css(".people small"))[3..] == [
      "zoe@example.com · admin · needs a new invitation",
      "yan@example.com · employee · invited",
    ]

    admin.send(Server.people.set_disabled(eve_id, true))
    expect not gets_in("yan", yans_link)
    admin.send(Server.people.set_disabled(eve_id, false))
    expect not gets_in("yan", yans_link)
    tab = open_tab("/reset#{yans_link}", browser: "yan")
    tab.type("Password", "a-password")
    tab.click("Set password")
    expect tab.is_visible("This invitation has ended. Ask to be invited again.")

    new_link = invite(paul, "yan", :employee)
    expect not gets_in("yan", yans_link) and gets_in("yan", new_link)
    expect day_of(signed_in("yan"), "03-02").record == entry("Lv")
    expect gets_in("zoe", invite(admin, "zoe", :admin))
    office.reload()
    expect office.texts(css(".people small"))[3..]
      == ["zoe@example.com · admin", "yan@example.com · employee"]
  })
}

test "an invitation that was accepted, or sent again by another, outlasts its first sender" {
  play(() => {
    ((eve, eve_id), (paul, _)) = (invited("eve", :admin), invited("paul", :clerk))
    expect gets_in("zoe", invite(eve, "zoe", :employee))
    _ = invite(eve, "yan", :employee)
    newer_link = invite(paul, "yan", :employee)
    signed_in("admin").send(Server.people.set_disabled(eve_id, true))
    expect gets_in("yan", newer_link)
    expect signed_in("zoe").send(Server.account.me()).name == "zoe"
    expect gets_in("zoe", reset_code("zoe"))
  })
}

test "an admin can't get back in by inviting an employee, and then promoting her" {
  play(() => {
    ((eve, eve_id), admin) = (invited("eve", :admin), signed_in("admin"))
    link = invite(eve, "eve2", :employee)
    eve.send(Server.people.set_role(id_of(eve, "eve2"), :admin))
    admin.send(Server.people.set_role(eve_id, :clerk))
    expect not gets_in("eve2", link)
  })
}
