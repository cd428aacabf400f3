// Scenes about counting days abroad against the country where she lives.
import test_tabs { BrowserTab, css }
import server/scenarios { TestClient, kill, start }
import ../share/homes { belgium, france, home }
import ./helpers {
  add_home, ann_with, ann_with_a_trip, change_home, confirm, entry, invited, remove_home, review,
  set_exceptions, set_records, tiles, year_of,
}
import ./main { play }
import ./people
import ./team

with scenarios, test_tabs

fn tile(tab: BrowserTab, title: Str) -> Text {
  tiles(tab).first_where(it => it.starts_with("{title} |")) else "none"
}

fn warnings(tab: BrowserTab) -> List<Text> { tab.texts(css(".limit-warning")) }

// Gives the number of days in the notice about a missing home, or 0 if there's no notice.
fn notice(tab: BrowserTab) -> Int {
  text = tab.texts(css(".home-notice")).first() else return 0
  text.words().list().filter_map(word => word.to_int()).first() else panic("it has no number")
}

fn badges(office: BrowserTab) -> List<Text> { office.texts(css(".country-badges .badge")) }

fn lives_in(office: BrowserTab) -> List<Text> { office.texts(css(".lives-in")) }

fn standing(clerk: TestClient) -> Str {
  clerk.send(Server.team.overview(2026)).employees[0].standing.label
}

test "her trips use up the limit of the country where she lives" {
  play(() => {
    (ann, ann_id, clerk) = ann_with_a_trip()
    tab = ann.open_tab("/years/2026")
    expect tile(tab, "France") == "France | 33 of 34 | 1 day left" and standing(clerk) == "Close"
    expect tab.texts(css(".home-notice")) == [
      "No home is recorded for 37 days that were or may have been worked abroad, so they count only where they were worked.",
    ]
    expect lives_in(clerk.open_tab("/team/2026")) == ["Home missing"]

    add_home(clerk, ann_id, france())
    kill()
    start([])
    tab.reload()
    expect tile(tab, "France") == "France | 37 of 34 | 3 days over | 33 worked there"
    expect warnings(tab) == ["France: the limit of 34 days is crossed on Aug 7."]
    expect tile(tab, "United Kingdom") == "United Kingdom | 4 | No limit set"
    expect tile(tab, "All days abroad") == "All days abroad | 37 | Outside Luxembourg"
    expect notice(tab) == 0 and tile(tab, "Belgium") == "none"
    expect (tab.attribute(css(".tone-france .excess"), "style") else "").contains("8.108")

    office = clerk.open_tab("/team/2026")
    expect badges(office) == ["France 37/34 · Over", "United Kingdom 4"]
    expect office.texts(css(".stats > div")).last() == "Over a limit 1"
    expect lives_in(office) == ["France"]
  })
}

test "each day counts against the home that she had on its date" {
  play(() => {
    (ann, ann_id, clerk) = ann_with_a_trip()
    for it in [france(), belgium()] { add_home(clerk, ann_id, it) }
    tab = ann.open_tab("/years/2026")
    expect tile(tab, "France") == "France | 35 of 34 | 1 day over | 33 worked there"
    expect tile(tab, "Belgium") == "Belgium | 26 of 34 | 8 days left | 0 worked there"
    expect warnings(tab) == ["France: the limit of 34 days is crossed on Aug 21."]
    expect badges(clerk.open_tab("/team/2026"))
      == ["Belgium 26/34", "France 35/34 · Over", "United Kingdom 4"]
    for (year, countries) in [(2025, "France"), (2026, "France, Belgium"), (2027, "Belgium")] {
      expect lives_in(clerk.open_tab("/team/{year}")) == [countries]
    }

    tab.click("Confirm 2026")
    expect tab.is_visible(
      "Luxembourg: 217 days. Belgium: 26 days against its limit (0 worked there). France: 35 days against its limit (33 worked there), which is over the limit. United Kingdom: 4 days."
    )

    remove_home(clerk, ann_id, belgium())
    tab.reload()
    expect tile(tab, "France") == "France | 37 of 34 | 3 days over | 33 worked there"
  })
}

test "days before her first home count only where they were worked, and she can still confirm" {
  play(() => {
    (ann, ann_id, clerk) = ann_with_a_trip()
    add_home(clerk, ann_id, home(:france, "2026-03-04"))
    tab = ann.open_tab("/years/2026")
    expect tile(tab, "France") == "France | 35 of 34 | 1 day over | 33 worked there"
    expect notice(tab) == 11 and tile(tab, "Belgium") == "Belgium | 0 of 34 | 34 days left"
    tab.click("Confirm 2026")
    tab.click("Yes, confirm")
    expect year_of(ann).stage is :complete
  })
}

test "a day that may have been abroad is in the notice, until a review says that it wasn't" {
  play(() => {
    (ann, ann_id, clerk) = ann_with("LU LU LU LU LU")
    tab = ann.open_tab("/years/2026")
    expect notice(tab) == 0
    (hers, payrolls) = each(("FR", "Lv"), ("LU", "XX"))
    set_exceptions(ann, ["03-02"], entry(hers))
    set_records(clerk, ann_id, ["03-02"], entry(payrolls))
    tab.reload()
    expect notice(tab) == 1
    confirm(ann)
    review(clerk, ann_id, "03-02", :payroll)
    tab.reload()
    expect notice(tab) == if payrolls == "XX" { 1 } else { 0 }
  })
}

test "a limit has no tile just if she always had a home elsewhere, and no side puts a day there" {
  play(() => {
    (ann, ann_id, clerk) = ann_with_a_trip()
    add_home(clerk, ann_id, home(:belgium, "2020-01-01"))
    add_home(clerk, ann_id, home(:france, "2026-01-01"))
    tab = ann.open_tab("/years/2026")
    expect tile(tab, "Belgium") == "none"

    if each(true, false) {
      add_home(clerk, ann_id, home(:belgium, "2026-12-31"))
    } else {
      set_exceptions(ann, ["06-01"], entry("LU"))
      set_records(clerk, ann_id, ["06-01"], entry("BE"))
      confirm(ann)
      review(clerk, ann_id, "06-01", :employee)
    }

    tab.reload()
    expect tile(tab, "Belgium") == "Belgium | 0 of 34 | 34 days left"
  })
}

test "a day in dispute counts at once if both versions would, and may count if one would" {
  play(() => {
    (ann, ann_id, clerk) = ann_with_a_trip()
    add_home(clerk, ann_id, france())
    set_records(clerk, ann_id, ["03-02", "03-05"], none)
    set_exceptions(ann, ["03-03"], entry("FR"))
    set_exceptions(ann, ["03-04"], entry("LU"))
    tab = ann.open_tab("/years/2026")
    expect tile(tab, "France")
      == "France | 34 of 34 | 0 days left | 33 worked there | 1 more in dispute"
    expect standing(clerk) == "May be over"
    expect warnings(tab)
      == ["France: the limit of 34 days may be crossed, depending on the days in dispute."]

    confirm(ann)
    review(clerk, ann_id, "03-04", :payroll)
    tab.reload()
    expect tile(tab, "France")
      == "France | 35 of 34 | 1 day over | 33 worked there | 34 by the employee's account"
    expect warnings(tab) == ["France: the limit of 34 days is crossed on Aug 21."]
    expect standing(clerk) == "Over"
      and tab.is_visible("Mar 3: France or United Kingdom, in dispute")

    review(clerk, ann_id, "03-04", :employee)
    tab.reload()
    expect tile(tab, "France") == "France | 34 of 34 | 0 days left | 33 worked there"
    expect standing(clerk) == "Close" and warnings(tab).is_empty()
  })
}

test "a day counts against two limits, and a home in Luxembourg or without a limit adds nothing" {
  play(() => {
    (ann, ann_id, clerk) = ann_with_a_trip()
    set_records(clerk, ann_id, ["03-02"], entry("Lv"))
    set_records(clerk, ann_id, ["03-07"], entry("BE"))
    add_home(clerk, ann_id, france())
    tab = ann.open_tab("/years/2026")
    expect tile(tab, "France") == "France | 37 of 34 | 3 days over | 33 worked there"
    expect tile(tab, "Belgium") == "Belgium | 1 of 34 | 33 days left"

    for moved in [home(:luxembourg, "2020-01-01"), home(:germany, "2020-01-01")] {
      change_home(clerk, ann_id, year_of(ann).homes.list[0], moved)
      tab.reload()
      expect tiles(tab)[..5] == [
        "Luxembourg | 217 | Days worked",
        "Belgium | 1 of 34 | 33 days left",
        "France | 33 of 34 | 1 day left",
        "United Kingdom | 3 | No limit set",
        "All days abroad | 37 | Outside Luxembourg",
      ]
      expect warnings(tab).is_empty() and notice(tab) == 0
    }
  })
}

test "a confirmed year stays so when her home changes, even after she has left" {
  play(() => {
    (ann, ann_id, clerk) = ann_with_a_trip()
    confirm(ann)
    before = year_of(ann)
    expect before.stage is :complete
    add_home(clerk, ann_id, france())
    after = year_of(ann)
    expect standing(clerk) == "Over" and after.stage is :complete
    expect after.confirmed_at == before.confirmed_at and after.days == before.days

    clerk.send(Server.people.set_disabled(ann_id, true))
    office = clerk.open_tab("/team/2026/{ann_id}")
    office.click("Change the home in France from Jan 1, 2020")
    office.type("Country", "Belgium")
    office.click("Save home")
    expect tile(office, "Belgium") == "Belgium | 37 of 34 | 3 days over | 0 worked there"
    expect office.texts(css(".progress .badge")) == ["Complete", "Left"]
  })
}

// Bob has no home but no day abroad, and Cy's first home begins after his trip.
test "the clerk can filter the team for a missing home, and for who is over their home's limit" {
  play(() => {
    (_, ann_id, clerk) = ann_with_a_trip()
    (_, (_, cy_id)) = (invited("bob"), invited("cy"))
    for it in [france(), belgium(), home(:france, "2026-03-05")] { add_home(clerk, ann_id, it) }
    set_records(clerk, cy_id, ["03-03"], entry("ES"))
    add_home(clerk, cy_id, belgium())

    office = clerk.open_tab("/team/2026")
    expect lives_in(office) == ["France, Belgium", "", "Belgium Home missing"]
    office.click("Home missing only")
    expect office.texts(css("tbody .row-link")) == ["cy"]
    office.click("Reset")
    expect office.texts(css("tbody .row-link")) == ["ann", "bob", "cy"]
    office.click(css("button:not(th *)", text: "Limits"))
    office.click(css("label", text: "Over 1"))
    expect office.texts(css("tbody .row-link")) == ["ann"]
  })
}
