import test_tabs { css }
import server/scenarios { anonymous, kill, start, wait }
import ./calendars
import ./helpers {
  add_week, ann_in_france, day_of, entry, invited, on, pick, set_exceptions, signed_in, stretch,
  tiles, totals_of, wednesdays_off, year_of,
}
import ./limits
import ./main { play }

with scenarios

// 2026 has 261 weekdays, of which 7 are holidays. Of its 52 Fridays, 2 are holidays.
test "a usual week fills the year, apart from its holidays" {
  play(() => {
    (ann, _) = invited("ann")
    expect year_of(ann).days.count(day => day.is_unexplained()) == 254
    add_week(ann, "01-01", "12-31", "LU LU LU LU FR")
    expect totals_of(ann) == "LU 204, FR 50"
    expect not year_of(ann).days.any(day => day.is_unexplained())
    expect ann.send(Server.calendars.mine(2025)).totals.is_empty()
  })
}

test "an exception beats a usual week, whichever came first, and lasts through a restart" {
  play(() => {
    (ann, _) = invited("ann")
    set_exceptions(ann, ["03-06"], entry("DE"))
    add_week(ann, "01-01", "12-31", "LU LU LU LU FR")
    set_exceptions(ann, ["03-13", "03-14", "05-01"], entry("DE"))  // with a Saturday and a holiday
    kill()
    start([])
    expect totals_of(ann) == "LU 204, FR 48, DE 4"

    set_exceptions(ann, ["03-06"], none)
    expect day_of(ann, "03-06").own_status() == entry("FR").status
  })
}

test "an edited week gives up the dates that it no longer has" {
  play(() => {
    (ann, _) = invited("ann")
    add_week(ann, "03-02", "03-13", "LU LU LU LU FR")
    shorter = stretch("03-09", "03-13", "LU LU ? BE BE")
    listed = year_of(ann).stretches
    ann.send(Server.statements.save_week(2026, Seen.of(listed), listed[0], shorter))
    expect totals_of(ann) == "LU 2, BE 2"
    ann.send(Server.statements.remove_week(2026, Seen.of(shorter)))
    expect year_of(ann).stretches.is_empty()
  })
}

test "a screen that's out of date can't replace what it hasn't seen" {
  play(() => {
    (ann, _) = invited("ann")
    add_week(ann, "01-01", "12-31", "LU LU LU LU FR")
    set_exceptions(ann, ["03-02"], entry("BE"))
    other = stretch("01-01", "12-31", "DE DE DE DE DE")
    call = each(
      Server.statements.save_week(2026, Seen.of([]), none, other),
      Server.statements.remove_week(2026, Seen.of(other)),
      Server.statements.set_exceptions(2026, Seen.of([]), [on("03-02")], none),
    )

    expect ann.send(call) fails e and e.code == "changed_elsewhere"
    expect totals_of(ann) == "LU 203, BE 1, FR 50"
  })
}

test "dates have to be in the year, and a visitor sees nothing" {
  play(() => {
    (ann, _) = invited("ann")
    week = stretch("01-01", "12-31", "LU LU LU LU FR")
    expect ann.send(Server.statements.save_week(2025, Seen.of([]), none, week)) fails e
      and e.message == "Choose dates in 2025."
    too_long = Stretch { ..week, last: Date { year: 2027, month: 1, day: 1 } }
    expect ann.send(Server.statements.save_week(2026, Seen.of([]), none, too_long)) fails e
      and e.message == "Choose dates in 2026."
    expect ann.send(
      Server.statements.set_exceptions(2025, Seen.of([]), [on("01-01")], entry("FR"))
    ) fails e and e.message == "Choose dates in 2025."
    expect set_exceptions(ann, [], entry("FR")) fails e and e.message == "Choose at least one day."
    expect year_of(anonymous()) fails e and e.kind is :signed_out
  })
}

// ## Through the page

test "an employee describes her year, splits off the summer, and edits and removes weeks"
    with test_tabs {
  play(() => {
    (ann, _) = invited("ann")
    tab = ann.open_tab("/years/2026")
    tab.click("Add a usual week")
    tab.type("Friday", "France")
    tab.click("Save week")
    expect totals_of(ann) == "LU 204, FR 50"

    tab.click("Add a usual week")
    tab.type("First day", "2026-07-01")
    tab.type("Last day", "2026-06-30")
    tab.click("Save week")
    expect tab.is_visible("The last day can't be before the first.")
    tab.type("Last day", "2026-07-31")
    tab.type("Monday", "Day off")
    tab.type("Tuesday", "It varied")
    expect tab.is_visible("This takes over Jul 1 – Jul 31 from another usual week.")
    tab.click("Save week")
    expect tab.texts(css(".stretch strong"))
      == ["Jan 1 – Jun 30", "Jul 1 – Jul 31", "Aug 1 – Dec 31"]
    expect tab.texts(css(".week"))[1] == "Mon Off Tue ? Wed LU Thu LU Fri LU"
    expect tab.texts(css(".unexplained-days li button"))
      == ["Tue, Jul 7", "Tue, Jul 14", "Tue, Jul 21", "Tue, Jul 28"]

    tab.click("Edit the week for Jul 1 – Jul 31")
    tab.type("Tuesday", "Belgium")
    tab.click("Save week")
    expect totals_of(ann) == "LU 201, BE 4, FR 45"

    tab.click("Remove the week for Jul 1 – Jul 31")
    tab.click("Remove")
    tab.click("Add a usual week")
    expect (tab.value("First day"), tab.value("Last day")) == ("2026-07-01", "2026-07-31")
  })
}

test "a week that arrives from another device stops the next save once" with test_tabs {
  play(() => {
    (ann, _) = invited("ann")
    tab = ann.open_tab("/years/2026")
    tab.click("Add a usual week")
    add_week(ann, "03-02", "03-06", "FR FR FR FR FR")
    wait(15s)
    tab.click("Save week")
    expect totals_of(ann) == "FR 5"
    tab.click("Save week")
    expect totals_of(ann) == "LU 254"
  })
}

const open_it_again =
  "This week has changed or gone since you opened it. Cancel, and open it again."

// The tab may have heard of the new week by the time that she saves, or not.
test "an edit of a week that has since been split is refused, however often she presses"
    with test_tabs {
  play(() => {
    (ann, _) = invited("ann")
    signed_in("admin").send(Server.limits.add(2026, :france, 34))
    add_week(ann, "01-01", "12-31", "LU LU Off LU LU")
    tab = ann.open_tab("/years/2026")
    tab.click("Edit the week for Jan 1 – Dec 31")
    tab.type("First day", "2026-07-01")
    tab.type("Friday", "France")
    if each(false, true) { tab.set_network(:offline) }
    add_week(ann, "01-01", "03-31", "FR FR Off LU LU")
    wait(15s)
    tab.set_network(:ok)
    for _ in 0..3 { tab.click("Save week") }
    expect tab.texts(css(".stretch strong")) == ["Jan 1 – Mar 31", "Apr 1 – Dec 31"]
    expect tiles(tab).has("France | 26 of 34 | 8 days left")
    expect tab.count(css(".day.unexplained")) == 0 and tab.is_visible(open_it_again)

    tab.click("Cancel")
    tab.click("Edit the week for Apr 1 – Dec 31")
    tab.type("First day", "2026-07-01")
    tab.type("Friday", "France")
    tab.click("Save week")
    expect tab.texts(css(".stretch strong")) == ["Jan 1 – Mar 31", "Jul 1 – Dec 31"]
    expect tiles(tab).has("France | 51 of 34 | 17 days over")
    expect tab.texts(css(".unexplained-days li > *")) == ["Apr 1 – Jun 30", "60 days"]
  })
}

test "an edit is refused at the first press if its week has changed or gone, and not for another's"
    with test_tabs {
  play(() => {
    (ann, _) = invited("ann")
    add_week(ann, "01-01", "06-30", "LU LU LU LU LU")
    tab = ann.open_tab("/years/2026")
    tab.click("Edit the week for Jan 1 – Jun 30")
    tab.type("Friday", "France")
    (is_touched, meanwhile) = each<(Bool, (Str, Str, Str)?)>(
      (true, some(("01-01", "06-30", "LU LU LU LU BE"))),
      (true, some(("06-01", "12-31", "LU LU LU LU LU"))),
      (true, none),
      (false, some(("07-01", "12-31", "LU LU LU LU LU"))),
    )

    match meanwhile {
      some((first, last, codes)) => add_week(ann, first, last, codes)
      none => ann.send(Server.statements.remove_week(2026, Seen.of(year_of(ann).stretches[0])))
    }

    before = year_of(ann).stretches
    wait(15s)
    for _ in 0..2 {
      expect year_of(ann).stretches == before
      tab.click("Save week")
      expect tab.is_visible(open_it_again) == is_touched
    }

    expect year_of(ann).stretches
      == if is_touched { before } else { [stretch("01-01", "06-30", "LU LU LU LU FR"), before[1]] }
  })
}

test "a week that's changed elsewhere and then put back exactly counts as unchanged"
    with test_tabs {
  play(() => {
    (ann, _, _) = ann_in_france(wednesdays_off)
    tab = ann.open_tab("/years/2026")
    tab.click("Edit the week for Jan 1 – Dec 31")
    tab.type("Friday", "France")
    add_week(ann, "01-01", "12-31", "LU LU Off LU BE")
    wait(15s)
    tab.click("Save week")
    expect tab.is_visible(open_it_again)

    add_week(ann, "01-01", "12-31", "LU LU Off LU LU")
    wait(15s)
    tab.click("Save week")
    expect totals_of(ann) == "LU 202, FR 0" and not tab.is_visible(open_it_again)
    tab.click("Save week")
    expect tiles(tab).has("France | 50 of 34 | 16 days over")
  })
}

test "a note can have 200 characters, not counting the spaces at its ends" with test_tabs {
  play(() => {
    (ann, _, _) = ann_in_france(wednesdays_off)
    tab = ann.open_tab("/years/2026")
    tab.click("Mar 2: Luxembourg")
    tab.type("Any status", "France")
    tab.type("Note", "é".repeat(201))
    tab.click("Save 1 day")
    expect tab.is_visible("Keep the note to 200 characters.") and totals_of(ann) == "LU 202, FR 0"

    tab.type("Note", " {"é".repeat(200)} ")
    tab.click("Save 1 day")
    expect day_of(ann, "03-02").exception == entry("FR", "é".repeat(200))
  })
}

test "an employee gives one day an exception, changes it and clears it" with test_tabs {
  play(() => {
    (ann, _) = invited("ann")
    add_week(ann, "01-01", "12-31", "LU LU LU LU FR")
    tab = ann.open_tab("/years/2026")
    tab.click("Mar 3: Luxembourg")
    tab.click("Save 1 day")
    expect tab.is_visible("Choose a country, or a reason for not working.")
    pick(tab, "Belgium")
    tab.type("Note", "Train strike")
    tab.click("Save 1 day")
    expect tab.texts(css(".entries li")) == ["Tue, Mar 3 1 day · Train strike Belgium"]

    tab.click("Mar 3: Belgium")
    expect tab.texts(css(".sources > div"))
      == ["Exception Belgium Train strike", "Usual week Luxembourg Doesn't count"]
    tab.type("Any status", "Portugal")
    tab.click("Save 1 day")
    expect day_of(ann, "03-03").exception == entry("PT", "Train strike")

    tab.click("Mar 3: Portugal")
    tab.click("Clear 1 day")
    expect tab.is_visible("Mar 3: Luxembourg")
  })
}

test "an exception is saved once, whatever the network does" with test_tabs {
  play(() => {
    (ann, _) = invited("ann")
    tab = ann.open_tab("/years/2026")
    tab.click("Mar 7: Weekend")
    pick(tab, "France")
    tab.set_network(each(:lost_request(1), :lost_reply(1), :repeat(5s)))
    tab.click("Save 1 day")
    wait(45s)
    expect totals_of(ann) == "FR 1" and tab.count(css("dialog")) == 0
  })
}

test "clearing a day or shortening a week leaves the rest of the year as it was" with test_tabs {
  play(() => {
    (ann, _) = invited("ann")
    add_week(ann, "03-02", "03-13", "LU LU LU LU LU")
    set_exceptions(ann, ["03-02", "03-03"], entry("FR"))
    tab = ann.open_tab("/years/2026")
    tab.click("Mar 3: France")
    tab.click("Clear 1 day")
    tab.click("Edit the week for Mar 2 – Mar 13")
    tab.type("Last day", "2026-03-06")
    tab.click("Save week")
    expect totals_of(ann) == "LU 4, FR 1"
  })
}
