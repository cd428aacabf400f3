import calls { Seen }
import test_tabs { css }
import server/scenarios
import ../share/days { Side }
import ../share/years
import ./calendars
import ./helpers {
  add_week, ann_with, confirm, entry, invited, review, set_exceptions, set_records, signed_in,
  tiles,
}
import ./main { play }
import ./payroll
import ./people

with scenarios

test "a clerk opens on the team, and each figure agrees with a count by hand" with test_tabs {
  play(() => {
    clerk = signed_in("admin")
    clerk.send(Server.limits.add(2026, :france, 34))
    clerk.send(Server.limits.add(2026, :belgium, 1))
    ((dee, _), (cy, _), (bo, bo_id), (ann, _)) =
      (invited("dee"), invited("cy"), invited("bo"), invited("ann"))
    add_week(ann, "01-01", "12-31", "LU LU LU LU FR")
    confirm(ann)
    add_week(bo, "01-01", "12-31", "LU LU LU LU LU")
    set_exceptions(bo, ["03-02", "03-03"], entry("BE"))
    set_records(clerk, bo_id, ["03-03", "03-04"], entry("ES"))
    confirm(bo)
    add_week(cy, "03-02", "03-06", "FR FR LU LU LU")

    tab = clerk.open_tab("/")
    expect tab.address() == "/team/2026"
    expect tab.texts(css(".stats > div"))
      == ["Complete 1 of 4", "To review 1", "Still to confirm 2", "Over a limit 1"]
    expect tab.texts(css("tbody .row-link")) == ["ann", "bo", "cy", "dee"]
    expect tab.texts(css("tbody td:nth-child(2)"))
      == ["Complete", "To review", "In progress", "Not started"]
    expect tab.texts(css("tbody td:nth-child(3)")) == ["0", "0", "249", "254"]
    expect tab.texts(css("tbody td:nth-child(4)")) == ["0", "1", "0", "0"]
    expect tab.texts(css("tbody td:nth-child(5)")) == ["50", "3", "2", "0"]
    expect tab.texts(css(".country-badges .badge"))
      == ["France 50/34 · Over", "Belgium 1/1 · May be over", "Spain 1", "France 2/34"]
    expect tab.texts(css(".country-badges .danger")) == ["France 50/34 · Over"]
    expect not tab.is_visible("Set the limits")
    tab.click(css("th button", text: "Limits"))
    expect tab.texts(css("tbody .row-link"))[2..] == ["bo", "ann"]
    tab.click(css("th button", text: "Limits"))
    expect tab.texts(css("tbody .row-link"))[..2] == ["ann", "bo"]

    tab.click("bo")
    expect tab.address() == "/team/2026/{bo_id}"
    expect dee.send(Server.team.overview(2026)) fails e and e.kind is :forbidden
  })
}

test "a country whose days are all in dispute keeps its badge and its warning" with test_tabs {
  play(() => {
    ((ann, ann_id), clerk) = (invited("ann"), signed_in("admin"))
    clerk.send(Server.limits.add(2026, :belgium, 0))
    clerk.send(Server.limits.add(2026, :france, 1))
    set_exceptions(ann, ["03-02", "03-03"], entry("FR"))
    set_records(clerk, ann_id, ["03-02", "03-03"], entry("DE"))

    tab = clerk.open_tab("/team/2026")
    expect tab.texts(css(".country-badges .badge")) == ["France 0/1 · May be over", "Germany 0"]
    expect tab.texts(css(".country-badges .warning")) == ["France 0/1 · May be over"]
    expect tab.count(css(".country-badges .danger")) == 0
    expect tab.texts(css("tbody td:nth-child(5)")) == ["2"]
  })
}

test "a day that both sides put abroad is one day abroad, even while they disagree where"
    with test_tabs {
  play(() => {
    (ann, ann_id, clerk) = ann_with("LU LU LU LU LU")
    for (date, hers, payrolls) in [("03-03", "FR", "GB"), ("03-04", "LU", "FR")] {
      set_exceptions(ann, [date], entry(hers))
      set_records(clerk, ann_id, [date], entry(payrolls))
    }

    (tab, office) = (ann.open_tab("/years/2026"), clerk.open_tab("/team/2026"))
    expect tiles(tab)[..4] == [
      "Luxembourg | 252 | Days worked | 1 more in dispute",
      "France | 0 | No limit set | 2 more in dispute",
      "United Kingdom | 0 | No limit set | 1 more in dispute",
      "All days abroad | 1 | Outside Luxembourg",
    ]
    expect office.texts(css("tbody td:nth-child(5)")) == ["1"]

    confirm(ann)
    for date in ["03-03", "03-04"] { review(clerk, ann_id, date, :payroll) }
    tab.reload()
    office.reload()
    expect tiles(tab)[3] == "All days abroad | 2 | Outside Luxembourg"
    expect office.texts(css("tbody td:nth-child(5)")) == ["2"]
  })
}

test "a new server tells the clerk what to do first" with test_tabs {
  play(() => {
    tab = signed_in("admin").open_tab("/")
    expect tab.is_visible("Set the limits") and tab.is_visible("Invite an employee")
    expect invited("ann").0.open_tab("/team/2026").count(css("table")) == 0
    tab.reload()
    expect tab.is_visible("Set the limits") and not tab.is_visible("Invite an employee")
  })
}

test "after the year in which she left, someone is listed only if she has days in it" {
  play(() => {
    ((ann, ann_id), clerk) = (invited("ann"), signed_in("admin"))
    add_week(ann, "01-01", "06-30", "LU LU LU LU FR")
    clerk.send(Server.people.set_disabled(ann_id, true))
    expect clerk.send(Server.team.overview(2026)).employees.map(it => it.name) == ["ann"]
    expect clerk.send(Server.team.overview(2027)).employees.map(it => it.name) == ["ann"]
    expect clerk.send(Server.team.overview(2028)).employees.is_empty()
    clerk.send(
      Server.payroll.set_records(ann_id, 2028, Seen.of([]), [years.last_day(2028)], entry("Lv"))
    )
    expect clerk.send(Server.team.overview(2028)).employees.map(it => it.has_left) == [true]
  })
}

test "a clerk is always listed, and an admin once either side has written about her" {
  play(() => {
    ((paul, _), (ann, ann_id)) = (invited("paul", :clerk), invited("ann", :admin))
    expect paul.send(Server.team.overview(2026)).employees.map(it => it.name) == ["paul"]
    match each(Side.employee, Side.payroll) {
      :employee => set_exceptions(ann, ["03-02"], entry("FR"))
      :payroll => set_records(paul, ann_id, ["03-02"], entry("FR"))
    }

    expect paul.send(Server.team.overview(2026)).employees.map(it => it.name) == ["paul", "ann"]
    expect paul.send(Server.team.overview(2026)).limited.is_empty()
  })
}

test "each year is counted against its own limits" {
  play(() => {
    (ann, clerk) = (invited("ann").0, signed_in("admin"))
    clerk.send(Server.limits.add(2025, :france, 29))
    clerk.send(Server.limits.add(2026, :france, 34))
    (year, limit) = each((2025, 29), (2026, 34))
    expect ann.send(Server.calendars.mine(year)).totals[0].limit == limit
    expect clerk.send(Server.team.overview(year)).employees[0].totals[0].limit == limit
  })
}
