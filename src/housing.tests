// Scenes about recording where someone lives.
import calls { Seen }
import tasks
import test_tabs { BrowserTab, css }
import server/scenarios { kill, start, stored_rows, wait }
import ../share/homes { belgium, france, home }
import ./calendars
import ./helpers {
  add_home, change_home, homes_in, homes_seen, id_of, invited, remove_home, signed_in, year_of,
}
import ./main { play }
import ./people

with scenarios

test "a clerk adds, changes and removes homes, and they outlast a restart" {
  play(() => {
    ((ann, ann_id), (bob, _), clerk) = (invited("ann"), invited("bob"), signed_in("admin"))
    for it in [belgium(), home(:spain, "2099-12-31"), france()] { add_home(clerk, ann_id, it) }
    change_home(clerk, ann_id, belgium(), home(:luxembourg, "2000-01-01"))
    change_home(clerk, ann_id, france(), home(:germany, "2020-01-01"))
    kill()
    start([])
    expect homes_in(year_of(ann)) == "LU 2000-01-01, DE 2020-01-01, ES 2099-12-31"
    remove_home(clerk, ann_id, france())
    expect homes_in(year_of(ann)) == "LU 2000-01-01, ES 2099-12-31"
    expect homes_in(year_of(bob)) == ""
  })
}

test "nobody records their own home, and another employee can't read or change one" {
  play(() => {
    ((ann, ann_id), (bob, _), (paul, paul_id)) =
      (invited("ann"), invited("bob"), invited("paul", :clerk))
    add_home(paul, ann_id, france())
    add_home(signed_in("admin"), paul_id, france())
    for (sender, id) in [
      (copy ann, copy ann_id),
      (copy bob, copy ann_id),
      (copy paul, copy paul_id),
    ] {
      for write in [
        Server.housing.save_home(id, Seen.of(1), none, belgium()),
        Server.housing.save_home(id, Seen.of(1), france(), belgium()),
        Server.housing.remove_home(id, Seen.of(1), france().first),
      ] {
        expect sender.send(write) fails e and e.kind is :forbidden
      }
    }

    expect bob.send(Server.calendars.of_employee(ann_id, 2026)) fails e and e.kind is :forbidden
    expect homes_in(year_of(ann)) == "FR 2020-01-01" and homes_in(year_of(paul)) == "FR 2020-01-01"
  })
}

test "two homes can't begin on one date, and one that's gone can't be changed" {
  play(() => {
    ((ann, ann_id), clerk) = (invited("ann"), signed_in("admin"))
    for it in [france(), belgium()] { add_home(clerk, ann_id, it) }
    (before, second, gone) =
      (year_of(ann), home(:germany, "2020-01-01"), home(:spain, "2021-01-01"))
    expect add_home(clerk, ann_id, second) fails e and e.message.contains("already begins")
    expect change_home(clerk, ann_id, belgium(), second) fails e
      and e.message.contains("already begins")
    expect change_home(clerk, ann_id, gone, gone) fails e and e.message.contains("removed")
    expect remove_home(clerk, ann_id, gone) fails e and e.message.contains("removed")
    expect year_of(ann) == before
  })
}

// The page can't build these, so they're sent as text.
test "a home in \"Another country\", or from before 2000 or after 2099, is refused" {
  play(() => {
    ((ann, ann_id), clerk) = (invited("ann"), signed_in("admin"))
    valid = Server.housing.save_home(ann_id, Seen.of(0), none, belgium())
    (part, replacement, is_valid) = each(
      ("belgium", "germany", true),
      ("belgium", "elsewhere", false),
      ("2026-03-04", "1999-12-31", false),
      ("2026-03-04", "2100-01-01", false),
    )
    reply = clerk.post("/_calls/housing/save_home", valid.body.replace(part, replacement))
    expect reply.status() == if is_valid { 200 } else { 400 }
    expect homes_in(year_of(ann)) == if is_valid { "DE 2026-03-04" } else { "" }
  })
}

test "a save from a screen that missed a change is refused, even if that was undone" {
  play(() => {
    ((ann, ann_id), (paul, _), clerk) =
      (invited("ann"), invited("paul", :clerk), signed_in("admin"))
    add_home(clerk, ann_id, france())
    seen = homes_seen(clerk, ann_id)
    add_home(paul, ann_id, home(:spain, "2030-01-01"))
    if each(true, false) { remove_home(paul, ann_id, home(:spain, "2030-01-01")) }
    before = year_of(ann)
    for write in [
      Server.housing.save_home(ann_id, seen, none, belgium()),
      Server.housing.save_home(ann_id, seen, france(), belgium()),
      Server.housing.remove_home(ann_id, seen, france().first),
    ] {
      expect clerk.send(write) fails e and e.code == "changed_elsewhere"
    }

    expect year_of(ann) == before
  })
}

test "of two clerks who save a home at the same time, just one succeeds" {
  play(() => {
    simulate(only: [], () => {
      (ann, ann_id) = invited("ann")
      writes = [(signed_in("admin"), france()), (invited("paul", :clerk).0, belgium())]
      were_saved = tasks.map_index(2, i => {
        saving = Server.housing.save_home(ann_id, Seen.of(0), none, writes[i].1)
        writes[i].0.post_call(saving).status() == 200
      })

      expect were_saved[0] != were_saved[1]
      expect homes_in(year_of(ann)) == if were_saved[0] { "FR 2020-01-01" } else { "BE 2026-03-04" }
    })
  })
}

test "Yan is invited, given a home, withdrawn and invited again, and has none" {
  play(() => {
    clerk = signed_in("admin")
    inviting = Server.people.invite("yan", "yan@example.com", :employee)
    clerk.send(inviting)
    add_home(clerk, id_of(clerk, "yan"), france())
    clerk.send(inviting)
    expect stored_rows("homes").size == 1
    clerk.send(Server.people.withdraw(id_of(clerk, "yan")))
    expect stored_rows("homes").is_empty()
    expect homes_in(year_of(invited("yan").0)) == ""
  })
}

fn listed(tab: BrowserTab) -> List<Text> { tab.texts(css(".homes li")) }

fn save_by_form(tab: BrowserTab, country: Str, first: Str) {
  tab.type("Country", country)
  tab.type("First day", first)
  tab.click("Save home")
}

test "a clerk keeps her homes from her year, and each year shows its own" with test_tabs {
  play(() => {
    ((ann, ann_id), clerk) = (invited("ann"), signed_in("admin"))
    office = clerk.open_tab("/team/2026/{ann_id}")
    expect office.is_visible("Payroll has recorded no home for 2026.")
    for (country, first) in [("Belgium", "2026-03-04"), ("Spain", "2020-01-01")] {
      office.click("Add a home")
      expect not office.texts(css("dialog option")).has("Another country")
      save_by_form(office, country, first)
    }

    office.click("Change the home in Spain from Jan 1, 2020")
    expect office.value("Country") == "spain" and office.value("First day") == "2020-01-01"
    save_by_form(office, "France", "2026-03-04")
    expect office.is_visible("Another home already begins on that date.")
    save_by_form(office, "France", "2020-01-01")
    both: List<Text> = ["France Jan 1, 2020 – Mar 3, 2026", "Belgium From Mar 4, 2026"]
    expect listed(office) == both

    tab = ann.open_tab("/years/2026")
    expect listed(tab) == both and tab.count(css(".homes button")) == 0
    tab.click("Go to 2025")
    expect listed(tab) == both[..1] and tab.count(css(".homes button")) == 0

    office.click("Go to 2027")
    expect listed(office) == both[1..]
    office.click("Show 1 from other years")
    expect listed(office) == both
    office.click("Remove the home in Belgium from Mar 4, 2026")
    office.click("Remove")
    expect listed(office) == ["France From Jan 1, 2020"]
  })
}

test "a form that was open while another clerk changed her homes isn't saved at once"
    with test_tabs {
  play(() => {
    ((ann, ann_id), (paul, _)) = (invited("ann"), invited("paul", :clerk))
    office = signed_in("admin").open_tab("/team/2026/{ann_id}")
    office.click("Add a home")
    add_home(paul, ann_id, france())
    wait(5s)
    save_by_form(office, "Belgium", "2026-03-04")
    expect homes_in(year_of(ann)) == "FR 2020-01-01"
    expect listed(office) == ["France From Jan 1, 2020"]
    office.click("Save home")
    expect homes_in(year_of(ann)) == "FR 2020-01-01, BE 2026-03-04"
  })
}

test "an edit of a home that has since been moved doesn't delete the one that has its date"
    with test_tabs {
  play(() => {
    ((ann, ann_id), (paul, _)) = (invited("ann"), invited("paul", :clerk))
    add_home(paul, ann_id, france())
    office = signed_in("admin").open_tab("/team/2026/{ann_id}")
    office.click("Change the home in France from Jan 1, 2020")
    office.type("First day", "2026-07-01")
    if each(false, true) { office.set_network(:offline) }
    change_home(paul, ann_id, france(), home(:france, "2026-06-01"))
    add_home(paul, ann_id, home(:germany, "2020-01-01"))
    wait(15s)
    office.set_network(:ok)
    for _ in 0..3 { office.click("Save home") }
    expect homes_in(year_of(ann)) == "DE 2020-01-01, FR 2026-06-01"
    expect office.is_visible(
      "Someone has changed or removed this home since you opened it. Cancel, and open it again."
    )

    office.click("Cancel")
    office.click("Change the home in France from Jun 1, 2026")
    save_by_form(office, "France", "2026-07-01")
    expect homes_in(year_of(ann)) == "DE 2020-01-01, FR 2026-07-01"
  })
}

test "a clerk has no buttons for his own homes" with test_tabs {
  play(() => {
    (paul, paul_id) = invited("paul", :clerk)
    add_home(signed_in("admin"), paul_id, france())
    tab = paul.open_tab("/team/2026/{paul_id}")
    expect listed(tab) == ["France From Jan 1, 2020"] and tab.count(css(".homes button")) == 0
  })
}

test "a printed year has its own homes, and not those of other years" with test_tabs {
  play(() => {
    ((_, ann_id), clerk) = (invited("ann"), signed_in("admin"))
    for it in [france(), belgium()] { add_home(clerk, ann_id, it) }
    office = clerk.open_tab("/team/2025/{ann_id}")
    office.click("Show 1 from other years")
    expect office.is_visible("From Mar 4, 2026")
    office.set_printing(true)
    expect office.is_visible("Jan 1, 2020 – Mar 3, 2026")
    expect not office.is_visible("From Mar 4, 2026") and not office.is_visible("Add a home")
  })
}
