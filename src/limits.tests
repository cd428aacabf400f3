import test_tabs { css }
import time { Date }
import server/scenarios { TestClient }
import ../share/days { entries_of }
import ../share/statuses { DatedEntry }
import ./calendars
import ./helpers { entry, invited, on, set_records, signed_in }
import ./main { play }
import ./payroll

with scenarios

fn listed(clerk: TestClient, year: Year) -> List<Text> {
  clerk.send(Server.limits.list(year)).limits.map(limit => "{limit.country.code} {limit.days}")
}

test "a clerk adds, changes and removes limits, and copies them to the next year" with test_tabs {
  play(() => {
    clerk = signed_in("admin")
    tab = clerk.open_tab("/limits/2026")
    expect tab.is_visible("2026 has no limits yet")
      and not tab.is_visible("Copy the limits of 2025")
    for (country, days) in [("Germany", "19"), ("France", "34"), ("Spain", "0")] {
      tab.type("Country", country)
      tab.type("Days a year", days)
      tab.click("Add limit")
    }

    expect tab.texts(css(".limits strong")) == ["France", "Germany", "Spain"]
    expect tab.value("Limit for Germany") == "19"
    tab.type("Limit for Germany", "367")
    tab.click("Save the limit for Germany")
    expect tab.is_visible("Enter a number of days from 0 to 366.")
    tab.type("Limit for Germany", "30")
    tab.click("Save the limit for Germany")
    tab.click("Remove the limit for Spain")
    tab.click("Remove")

    tab.click("Go to 2027")
    tab.click("Copy the limits of 2026")
    expect listed(clerk, 2026) == ["FR 34", "DE 30"] and listed(clerk, 2027) == ["FR 34", "DE 30"]
  })
}

test "a clerk whose screen is out of date doesn't undo another's limit" {
  play(() => {
    clerk = signed_in("admin")
    clerk.send(Server.limits.add(2025, :france, 29))
    clerk.send(Server.limits.add(2026, :france, 34))
    expect clerk.send(Server.limits.add(2026, :france, 20)) fails e
      and e.message == "France already has a limit for 2026."
    expect clerk.send(Server.limits.change(2026, :france, Edit.of(29, 20))) fails _
    expect clerk.send(Server.limits.remove(2026, Seen.of(Limit {
      country: :france,
      days: 29,
    }))) fails _

    expect not clerk.send(Server.limits.list(2026)).may_copy
    expect clerk.send(Server.limits.copy_year_before(2026)) fails _
    expect listed(clerk, 2026) == ["FR 34"]
  })
}

test "an employee can't set a limit" {
  play(() => {
    expect invited("ann").0.send(Server.limits.add(2026, :france, 366)) fails e
      and e.kind is :forbidden
  })
}

test "a record leaves last year's limit, and removing a limit leaves everyone's records" {
  play(() => {
    ((ann, ann_id), clerk) = (invited("ann"), signed_in("admin"))
    for year in [2025, 2026] { clerk.send(Server.limits.add(year, :france, 34)) }
    last_march = Date { year: 2025, month: 3, day: 3 }
    clerk.send(Server.payroll.set_records(ann_id, 2025, Seen.of([]), [last_march], entry("Lv")))

    set_records(clerk, ann_id, ["03-02"], entry("Lv"))
    clerk.send(Server.limits.remove(2026, Seen.of(Limit { country: :france, days: 34 })))
    expect listed(clerk, 2025) == ["FR 34"] and listed(clerk, 2026).is_empty()
    for date in [last_march, on("03-02")] {
      expect entries_of(ann.send(Server.calendars.mine(date.year)).days, :payroll)
        == [DatedEntry { date, entry: entry("Lv") }]
    }
  })
}
