// Scenes about the year of someone who has been disabled.
import test_tabs { css }
import time
import server/scenarios { TestClient, kill, move_clock, start }
import ./helpers {
  ann_with, confirm, download, entry, invited, review, set_exceptions, set_records, signed_in,
  tiles, totals_of,
}
import ./main { play }
import ./people
import ./roles { Role }
import ./team

with scenarios

test "a clerk reviews an unconfirmed year just while its employee is disabled" with test_tabs {
  play(() => {
    ((ann, ann_id, _), (clerk, _)) = (ann_with("LU LU LU LU LU"), invited("paul", :clerk))
    set_exceptions(ann, ["03-02"], entry("LU"))
    set_records(clerk, ann_id, ["03-02"], entry("FR"))
    expect review(clerk, ann_id, "03-02", :payroll) fails e and e.message.contains("has to confirm")

    clerk.send(Server.people.set_disabled(ann_id, true))
    office = clerk.open_tab("/team/2026/{ann_id}")
    office.click("Count France for Mon, Mar 2")
    expect tiles(office)[..2] == [
      "Luxembourg | 253 | Days worked | 254 by the employee's account",
      "France | 1 | No limit set | 0 by the employee's account",
    ]
    expect office.texts(css(".version"))
      == ["ann says Luxembourg Count this instead", "Payroll says France Counted"]
    expect office.texts(css(".progress .badge")) == ["In progress", "Left"]
    expect not office.is_visible("Payroll reviews these once the year is confirmed.")

    clerk.send(Server.people.set_disabled(ann_id, false))
    office.reload()
    expect not office.is_visible("Left") and office.count(css(".disagreement button")) == 0
    back_again = signed_in("ann")
    expect totals_of(back_again) == "LU 253, FR 1"
    expect review(clerk, ann_id, "03-02", :employee) fails e
      and e.message.contains("has to confirm")
    confirm(back_again)
    review(clerk, ann_id, "03-02", :employee)
    expect totals_of(back_again) == "LU 254, FR 0"
  })
}

test "someone who left with a blank year is listed and marked, up to the year that he left"
    with test_tabs {
  play(() => {
    move_clock(-24h * 52)  // to 8 January 2027
    (_, (_, bob_id), clerk) = (invited("ann"), invited("bob"), signed_in("admin"))
    clerk.send(Server.people.set_disabled(bob_id, true))
    kill()
    start([])

    (year, unexplained) = each((2026, 254), (2027, 255))
    office = clerk.open_tab("/team/{year}")
    expect office.texts(css("tbody .row-link")) == ["ann", "bob"]
    expect office.texts(css("tbody td:nth-child(2) .badge"))
      == ["Not started", "Not started", "Left"]
    expect download(office) == [
      "Employee|Email|Stage|Limits|Unexplained|In dispute|Lives in|Employment",
      "ann|ann@example.com|Not started|No limit|{unexplained}|0||",
      "bob|bob@example.com|Not started|No limit|{unexplained}|0||Left",
    ]

    later = clerk.open_tab("/team/2028", browser: "another")
    expect later.texts(css("tbody .row-link")) == ["ann"] and download(later).size == 2
  })
}

// Each step is half an hour into a year in Luxembourg, when it's still the one before in UTC. A
// Disable from an out-of-date screen, of someone who is disabled already, isn't a later leaving.
test "a blank year is listed unless it's an admin's, or after the one in which she was last disabled" {
  set_time_limit(5m)
  play(() => {
    role = each(Role.employee, Role.clerk, Role.admin)
    (_, ann_id) = invited("ann", role)
    move_clock((time.parse("2028-12-31T23:30:00Z") else never) - Clock.now())
    var left_in: Int? = none
    for this_year in 2029..=2031 {
      (admin, is_disabled) = (signed_in("admin"), each(true, false))
      admin.send(Server.people.set_disabled(ann_id, is_disabled))
      left_in = if is_disabled { left_in else this_year } else { none }
      for year in 2028..=2032 {
        hers = admin.send(Server.team.overview(year)).employees.filter(it => it.id == ann_id)
        expect hers.is_empty() == (role is :admin or year > (left_in else year))
        expect hers.all(it => it.has_left == is_disabled)
      }

      move_clock(24h * 365)
    }
  })
}
