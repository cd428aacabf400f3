// Scenes about the invitations of someone who is then disabled or demoted.
import calls { ExportCall }
import tasks
import test_tabs { css, open_tab }
import server/scenarios { TestClient, anonymous, as_user, checkpoint, kill, start, wait }
import ./account
import ./helpers { day_of, entry, id_of, invited, mailed_code, set_records, signed_in }
import ./main { play }
import ./people
import ./reset
import ./roles { Role }

with scenarios

// Returns the code in the link that's mailed.
fn invite(sender: TestClient, name: Str, role: Role) -> Text {
  since = checkpoint()
  sender.send(Server.people.invite(name, "{name}@example.com", role))
  mailed_code(name, since)
}

// Asks for a password reset, which is mailed at most every ten minutes.
fn reset_code(name: Str) -> Text {
  wait(11m)
  since = checkpoint()
  anonymous().send(Server.reset.send_link("{name}@example.com"))
  mailed_code(name, since)
}

// This tries to sign in even after a refusal, which mustn't have set the password.
fn gets_in(name: Str, code: Str) -> Bool {
  is_set = anonymous().post_call(Server.reset.set_password(code, "a-password")).status() == 200
  signing_in = Server.account.sign_in("{name}@example.com", "a-password")
  expect (anonymous().post_call(signing_in).status() == 200) == is_set
  is_set
}

test "an admin who is removed can't get back in by inviting her other address" {
  play(() => {
    ((eve, eve_id), admin) = (invited("eve", :admin), signed_in("admin"))
    link = invite(eve, "eve2", :admin)
    admin.send(
      each(Server.people.set_disabled(eve_id, true), Server.people.set_role(eve_id, :clerk))
    )
    kill()
    start([])
    expect not gets_in("eve2", link)
  })
}

test "an invitation ends with the role that it needed, for good, and a new one works"
    with test_tabs {
  play(() => {
    ((eve, eve_id), (paul, _), admin) =
      (invited("eve", :admin), invited("paul", :clerk), signed_in("admin"))
    (zoes_link, yans_link) = (invite(eve, "zoe", :admin), invite(eve, "yan", :employee))
    set_records(paul, id_of(paul, "yan"), ["03-02"], entry("Lv"))

    admin.send(Server.people.set_role(eve_id, :clerk))
    expect not gets_in("zoe", zoes_link) and not gets_in("zoe", reset_code("zoe"))
    office = admin.open_tab("/people")
    expect office.texts(css(".people small"))[3..] == [
      "zoe@example.com · admin · needs a new invitation",
      "yan@example.com · employee · invited",
    ]

    admin.send(Server.people.set_disabled(eve_id, true))
    expect not gets_in("yan", yans_link)
    admin.send(Server.people.set_disabled(eve_id, false))
    expect not gets_in("yan", yans_link)
    tab = open_tab("/reset#{yans_link}", browser: "yan")
    tab.type("Password", "a-password")
    tab.click("Set password")
    expect tab.is_visible("This invitation has ended. Ask to be invited again.")

    new_link = invite(paul, "yan", :employee)
    expect not gets_in("yan", yans_link) and gets_in("yan", new_link)
    expect day_of(signed_in("yan"), "03-02").record == entry("Lv")
    expect gets_in("zoe", invite(admin, "zoe", :admin))
    office.reload()
    expect office.texts(css(".people small"))[3..]
      == ["zoe@example.com · admin", "yan@example.com · employee"]
  })
}

test "an invitation that was accepted, or sent again by another, outlasts its first sender" {
  play(() => {
    ((eve, eve_id), (paul, _)) = (invited("eve", :admin), invited("paul", :clerk))
    expect gets_in("zoe", invite(eve, "zoe", :employee))
    _ = invite(eve, "yan", :employee)
    newer_link = invite(paul, "yan", :employee)
    signed_in("admin").send(Server.people.set_disabled(eve_id, true))
    expect gets_in("yan", newer_link)
    expect signed_in("zoe").send(Server.account.me()).name == "zoe"
    expect gets_in("zoe", reset_code("zoe"))
  })
}

test "an admin can't get back in by inviting an employee, and then promoting her" {
  play(() => {
    ((eve, eve_id), admin) = (invited("eve", :admin), signed_in("admin"))
    link = invite(eve, "eve2", :employee)
    eve.send(Server.people.set_role(id_of(eve, "eve2"), :admin))
    admin.send(Server.people.set_role(eve_id, :clerk))
    expect not gets_in("eve2", link)
  })
}

test "an invitation that races with its sender's removal is refused, or ends" {
  play(() => {
    simulate(only: [], () => {
      ((eve, eve_id), admin) = (invited("eve", :admin), signed_in("admin"))
      since = checkpoint()
      writes = [
        (eve, Server.people.invite("eve2", "eve2@example.com", :admin)),
        (admin, Server.people.set_disabled(eve_id, true)),
      ]

      were_saved = tasks.map_index(2, i => writes[i].0.post_call(writes[i].1).status() == 200)
      expect were_saved[1]
      if were_saved[0] { expect not gets_in("eve2", mailed_code("eve2", since)) }
    })
  })
}

// ## A plain model of Zoe's invitation, which either of two admins may send

type Sender = eve | max

type Step =
  | invite(Sender, Role)
  | give_zoe(Sender, Role)
  | make(Sender, Role)
  | set_disabled(Sender, Bool)
  | ask_for_reset
  | use_link
  | restart

type Steps = List<Step> where it.size <= 10

data PlainSender { role: Role = :admin, is_disabled: Bool = false }

fn PlainSender.may_invite(self, role: Role) -> Bool {
  not @is_disabled and (@role is :admin or (@role is :clerk and role is :employee))
}

data PlainOffice {
  senders: List<PlainSender> = [PlainSender {}, PlainSender {}],
  zoes_role: Role,
  last_sender: Sender = :eve,
  given: List<Role>,  // The roles that the last sender has given her.
  has_ended: Bool = false,
  has_joined: Bool = false,
}

// Returns whether the step is accepted.
fn PlainOffice.take_step(edit self, step: Step) -> Bool {
  match step {
    :invite(who, role) => {
      sender = @senders[Int(who)]
      if @has_joined or not (sender.may_invite(role) and sender.may_invite(@zoes_role)) {
        return false
      }

      self = PlainOffice { senders: @senders, zoes_role: role, last_sender: who, given: [role] }
    }
    :give_zoe(who, role) => {
      if not @senders[Int(who)].may_invite(:admin) { return false }
      @zoes_role = role
      if who == @last_sender { @given.push(role) }
    }
    :make(who, role) => @senders[Int(who)].role = role
    :set_disabled(who, is_disabled) => @senders[Int(who)].is_disabled = is_disabled
    :use_link if @has_ended => return false
    :use_link => @has_joined = true
    :ask_for_reset | :restart => {}
  }

  if not @has_joined and @given.any(role => not @senders[Int(@last_sender)].may_invite(role)) {
    @has_ended = true
  }

  true
}

fn is_accepted(who: Sender, call: ExportCall<()>) -> Bool {
  login = anonymous().post_call(Server.account.sign_in("{who.name}@example.com", "a-password"))
  login.status() == 200 and as_user(who.name).with_login(login).post_call(call).status() == 200
}

// Eve invites Zoe first, and Zoe tries her newest link last.
fn compare_with_model(first_role: Role, steps: List<Step>) {
  play(() => {
    (admin, ids) = (signed_in("admin"), Sender.all.map(who => invited(who.name, :admin).1))
    var link = invite(signed_in("eve"), "zoe", first_role)
    var model = PlainOffice { zoes_role: first_role, given: [first_role] }
    zoe_id = id_of(admin, "zoe")

    for step in steps + [Step.use_link] {
      var was_accepted = true
      match step {
        :invite(who, role) => {
          since = checkpoint()
          was_accepted = is_accepted(who, Server.people.invite("zoe", "zoe@example.com", role))
          if was_accepted { link = mailed_code("zoe", since) }
        }
        :give_zoe(who, role) =>
          was_accepted = is_accepted(who, Server.people.set_role(zoe_id, role))
        :make(who, role) => admin.send(Server.people.set_role(ids[Int(who)], role))
        :set_disabled(who, is_disabled) =>
          admin.send(Server.people.set_disabled(ids[Int(who)], is_disabled))
        :ask_for_reset => link = reset_code("zoe")
        :use_link => {
          was_accepted = gets_in("zoe", link)
          if was_accepted { link = reset_code("zoe") }  // A link works once.
        }
        :restart => {
          kill()
          start([])
        }
      }

      expect was_accepted == model.take_step(step)
    }
  })
}

test "Zoe gets in just if her last sender has been able to invite her ever since" (
  role: Role,
  steps: Steps,
) {
  set_time_limit(5m)
  compare_with_model(role, steps)
}

test "that holds for each change to either sender, even if it's undone" {
  set_time_limit(5m)
  who = each(Sender.eve, Sender.max)
  change = each(
    Step.make(who, :admin),
    Step.make(who, :clerk),
    Step.make(who, :employee),
    Step.set_disabled(who, true),
  )
  compare_with_model(each(Role.employee, Role.clerk, Role.admin), [
    change,
    :make(who, :admin),
    :set_disabled(who, false),
    :ask_for_reset,
  ])
}
