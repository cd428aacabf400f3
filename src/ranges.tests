// Scenes about which days of a range get its answer, and about editing a line of a list.
import test_tabs { BrowserTab, css }
import server/scenarios { TestClient, becomes_true, wait }
import ../share/days
import ../share/days { Side }
import ../share/statuses { DatedEntry }
import ./helpers {
  add_week, ann_in_france, confirm, entry, invited, on, open_year, pick, set_exceptions,
  set_records, signed_in, tiles, totals_of, wednesdays_off, year_of,
}
import ./main { play }

with scenarios, test_tabs

const fridays_off = "LU LU LU LU Off"
const weekends_box = "Include weekends and holidays"
const keeps_its_entry = "1 usual day off is skipped, and keeps its entry."

// Drags from one date to another, as in "Mar 2", and picks a status.
fn choose(tab: BrowserTab, first: Str, last: Str, status: Str) {
  tab.drag(css(".day[aria-label^='{first}:']"), css(".day[aria-label^='{last}:']"))
  tab.type("Any status", status)
}

fn boxes(tab: BrowserTab) -> List<Text> { tab.texts(css("dialog label:has([type=checkbox])")) }

fn save_button(tab: BrowserTab) -> Text { tab.texts(css("dialog .primary")).join(", ") }

fn lines(tab: BrowserTab) -> List<Text> { tab.texts(css(".entries li")) }

// Gives the day of the month of each of that side's entries.
fn answered_days(ann: TestClient, side: Side) -> List<Int> {
  days.entries_of(year_of(ann).days, side).map(it => Int(it.date.day))
}

// ## Weekends and holidays

test "a drag over Easter skips the weekend and the holiday, unless they're asked for" {
  play(() => {
    (ann, _) = invited("ann")
    tab = ann.open_tab("/years/2026")
    tab.drag("Apr 8: Unexplained", "Apr 2: Unexplained")
    pick(tab, "Germany")
    tab.click("Save 4 days")
    expect totals_of(ann) == "DE 4"

    tab.click("Apr 2 – Apr 8")
    tab.click("Include weekends and holidays")
    expect tab.is_visible("This replaces what was entered for 4 days.")
    tab.click("Save 7 days")
    expect totals_of(ann) == "DE 7"

    tab.click("Apr 2 – Apr 8")
    pick(tab, "Belgium")
    tab.click("Save 7 days")
    expect totals_of(ann) == "BE 7"
  })
}

test "clearing a range clears its weekend too" {
  play(() => {
    (ann, _) = invited("ann")
    set_exceptions(ann, ["03-06", "03-07", "03-09"], entry("FR"))
    tab = ann.open_tab("/years/2026")
    tab.click("Mar 6 – Mar 9")
    tab.click("Clear 3 days")
    expect totals_of(ann) == ""
  })
}

test "editing a trip that has a Saturday but no Sunday changes its Saturday too" {
  play(() => {
    (ann, _) = invited("ann")
    set_exceptions(ann, ["03-06", "03-07", "03-09"], entry("FR"))
    tab = ann.open_tab("/years/2026")
    tab.click("Mar 6 – Mar 9")
    pick(tab, "Belgium")
    tab.click(css("dialog .primary"))
    expect totals_of(ann) == "BE 3"
  })
}

test "editing a trip that has a holiday and a Sunday doesn't add the Saturday between them" {
  play(() => {
    (ann, _) = invited("ann")
    set_exceptions(ann, ["05-01", "05-03"], entry("FR"))
    tab = ann.open_tab("/years/2026")
    tab.click("May 1 – May 3")
    tab.type("Note", "Trade fair")
    tab.click(css("dialog .primary"))
    expect totals_of(ann) == "FR 2"
  })
}

// These are a Thursday, a holiday, a weekend and a Monday.
const around_may_day: List<Text> = ["04-30", "05-01", "05-02", "05-03", "05-04"]

test "editing a line of either side's list changes each of its days, and no other" {
  set_time_limit(5m)
  play(() => {
    ((ann, id), clerk) = (invited("ann"), signed_in("admin"))
    (side, chosen) = (each(Side.employee, Side.payroll), each(1..32))
    var dates = List<Str>()
    for i, date in around_may_day {
      if (chosen >> i) % 2 == 1 { dates.push(date) }
    }

    match side {
      :employee => set_exceptions(ann, dates, entry("FR"))
      :payroll => set_records(clerk, id, dates, entry("FR"))
    }

    tab = open_year(side, ann, id, clerk)
    tab.click(css(".entries li button"))
    pick(tab, "Belgium")
    tab.click(css("dialog .primary"))
    expect days.entries_of(year_of(ann).days, side)
      == dates.map(date => DatedEntry { date: on(date), entry: entry("BE") })
  })
}

test "a trip that's edited can be given the rest of its weekend" {
  play(() => {
    (ann, _) = invited("ann")
    set_exceptions(ann, ["03-06", "03-07", "03-09"], entry("FR"))
    tab = ann.open_tab("/years/2026")
    tab.click("Mar 6 – Mar 9")
    tab.click("Include the other weekend days and holidays")
    tab.click("Save 4 days")
    expect totals_of(ann) == "FR 4"
  })
}

test "a new answer for the days around a Saturday that she worked leaves that alone" {
  play(() => {
    (ann, _) = invited("ann")
    set_exceptions(ann, ["03-07"], entry("FR"))
    tab = ann.open_tab("/years/2026")
    tab.click("Jan 2 – Dec 31")
    pick(tab, "Luxembourg")
    tab.click("Save 254 days")
    expect totals_of(ann) == "LU 254, FR 1"
  })
}

// ## Usual days off

test "a fortnight in France leaves out her two Wednesdays, and is one line to edit" {
  play(() => {
    (ann, _, _) = ann_in_france(wednesdays_off)
    expect totals_of(ann) == "LU 202, FR 0"
    tab = ann.open_tab("/years/2026")
    choose(tab, "Mar 2", "Mar 13", "France")
    expect boxes(tab) == [weekends_box, "Include 2 usual days off"]
    expect not tab.is_checked("Include 2 usual days off")
    tab.click("Save 8 days")
    expect tiles(tab).has("France | 8 of 34 | 26 days left") and totals_of(ann) == "LU 194, FR 8"
    expect tab.is_visible("Mar 4: Day off") and tab.is_visible("Mar 11: Day off")
    expect lines(tab) == ["Mar 2 – Mar 13 8 days France"]

    tab.click("Mar 2 – Mar 13")
    tab.type("Any status", "Belgium")
    tab.click("Save 8 days")
    expect answered_days(ann, :employee) == [2, 3, 5, 6, 9, 10, 12, 13]
    expect lines(tab) == ["Mar 2 – Mar 13 8 days Belgium"]
  })
}

test "each box adds its own days, and the button counts those that are saved" {
  set_time_limit(3m)
  play(() => {
    (ann, ann_id, clerk) = ann_in_france(wednesdays_off)
    side = each(Side.employee, Side.payroll)
    (ticked, expected): (List<Str>, List<Int>) = each(
      ([], [2, 3, 5, 6, 9, 10, 12, 13]),
      ([weekends_box], [2, 3, 5, 6, 7, 8, 9, 10, 12, 13]),
      (["Include 2 usual days off"], [2, 3, 4, 5, 6, 9, 10, 11, 12, 13]),
      ([weekends_box, "Include 2 usual days off"], [2, 3, 4, 5, 6, 7, 8, 9, 10, 11, 12, 13]),
    )

    tab = open_year(side, ann, ann_id, clerk)
    choose(tab, "Mar 2", "Mar 13", "France")
    for box in ticked { tab.click(box) }
    expect boxes(tab) == [weekends_box, "Include 2 usual days off"]
    tab.click("Save {expected.size} days")
    expect answered_days(ann, side) == expected and totals_of(ann) == "LU 194, FR {expected.size}"
    expect tab.is_visible("Mar 4: Day off") == not expected.has(4)
    expect tab.is_visible("Mar 11: Day off") == not expected.has(11)
  })
}

test "leave over Easter skips her Wednesdays, the weekend and the holiday" {
  play(() => {
    (ann, ann_id, clerk) = ann_in_france(wednesdays_off)
    office = clerk.open_tab("/team/2026/{ann_id}")
    choose(office, "Mar 30", "Apr 10", "Leave")
    office.click("Save 7 days")
    expect answered_days(ann, :payroll) == [30, 31, 2, 3, 7, 9, 10]
    expect tiles(office).has("Leave | 7 | and 0 days sick") and totals_of(ann) == "LU 195, FR 0"
    expect lines(office) == ["Mar 30 – Apr 10 7 days Leave"]
  })
}

test "each date goes by the usual week that she has then" {
  play(() => {
    (ann, ann_id, clerk) = ann_in_france(wednesdays_off)
    add_week(ann, "09-01", "12-31", fridays_off)
    office = clerk.open_tab("/team/2026/{ann_id}")
    choose(office, "Aug 24", "Sep 9", "United Kingdom")
    office.click("Save 11 days")
    expect answered_days(ann, :payroll) == [24, 25, 27, 28, 31, 1, 2, 3, 7, 8, 9]
    expect tiles(office).has("United Kingdom | 11 | No limit set")
    expect tiles(office).has("France | 11 of 34 | 23 days left | 0 worked there")
  })
}

test "a holiday on her day off goes with the holidays" {
  play(() => {
    (ann, _, _) = ann_in_france(fridays_off)
    tab = ann.open_tab("/years/2026")
    choose(tab, "Apr 27", "May 8", "France")
    expect save_button(tab) == "Save 8 days"
    tab.click("Include 1 usual day off")
    expect save_button(tab) == "Save 9 days"
    tab.click(weekends_box)
    expect save_button(tab) == "Save 12 days"
    tab.click("Include 1 usual day off")
    tab.click("Save 11 days")
    expect answered_days(ann, :employee) == [27, 28, 29, 30, 1, 2, 3, 4, 5, 6, 7]
  })
}

test "a Wednesday that's anything but a day off, or is left open, is covered" {
  play(() => {
    (ann, _, _) = ann_in_france("LU LU {each("Lv", "?", "Sick", "Hol", "–")} LU LU")
    tab = ann.open_tab("/years/2026")
    choose(tab, "Mar 2", "Mar 13", "France")
    expect boxes(tab) == [weekends_box]
    tab.click("Save 10 days")
    expect answered_days(ann, :employee) == [2, 3, 4, 5, 6, 9, 10, 11, 12, 13]
  })
}

test "a day off that's chosen by itself gets the answer, until it's made the start of a range" {
  play(() => {
    (ann, _, _) = ann_in_france(wednesdays_off)
    tab = ann.open_tab("/years/2026")
    tab.click("Mar 4: Day off")
    tab.type("Any status", "France")
    expect boxes(tab).is_empty()
    tab.type("Last day", "2026-03-06")
    expect boxes(tab) == ["Include 1 usual day off"] and save_button(tab) == "Save 2 days"
    tab.type("Last day", "2026-03-04")
    tab.click("Save 1 day")
    expect answered_days(ann, :employee) == [4]
  })
}

test "a range with days off and no working day covers nothing until a box is ticked" {
  play(() => {
    (ann, _, _) = ann_in_france("LU LU LU Off Off")
    tab = ann.open_tab("/years/2026")
    choose(tab, "Mar 5", each("Mar 6", "Mar 8"), "Leave")
    tab.click("Save 0 days")
    expect tab.is_visible("This range has no working day. Tick a box to include its days.")
    tab.click("Include 2 usual days off")
    tab.click("Save 2 days")
    expect answered_days(ann, :employee) == [5, 6]
  })
}

test "the box starts unticked again after a cancel, a save or a reload" {
  play(() => {
    (ann, _, _) = ann_in_france(wednesdays_off)
    tab = ann.open_tab("/years/2026")
    choose(tab, "Mar 2", "Mar 6", "France")
    tab.click("Include 1 usual day off")
    way_out: Str? = each("Cancel", "Save 5 days", none)
    if way_out is some(button) { tab.click(button) } else { tab.reload() }
    choose(tab, "Mar 9", "Mar 13", "France")
    expect not tab.is_checked("Include 1 usual day off") and save_button(tab) == "Save 4 days"
  })
}

test "the clerk's open form follows a usual week that she changes meanwhile" {
  play(() => {
    (ann, ann_id, clerk) = ann_in_france("LU LU LU LU LU")
    office = clerk.open_tab("/team/2026/{ann_id}")
    choose(office, "Mar 2", "Mar 6", "Leave")
    expect boxes(office).is_empty() and save_button(office) == "Save 5 days"
    add_week(ann, "01-01", "12-31", wednesdays_off)
    expect becomes_true(15s, () => boxes(office) == ["Include 1 usual day off"])
    office.click("Save 4 days")
    expect answered_days(ann, :payroll) == [2, 3, 5, 6]
  })
}

test "a disagreement goes over her days off, and is reviewed with one click" {
  play(() => {
    (ann, ann_id, clerk) = ann_in_france(wednesdays_off)
    office = clerk.open_tab("/team/2026/{ann_id}")
    choose(office, "Mar 2", "Mar 13", "United Kingdom")
    office.click("Save 8 days")
    tab = ann.open_tab("/years/2026")
    choose(tab, "Mar 2", "Mar 13", "France")
    tab.click("Save 8 days")
    expect tab.texts(css(".disagreement .when > *")) == ["Mar 2 – Mar 13", "8 days"]

    confirm(ann)
    office.reload()
    office.click("Count United Kingdom for Mar 2 – Mar 13")
    expect office.is_visible("Complete")
    expect tiles(office).has("United Kingdom | 8 | No limit set | 0 by the employee's account")
    expect tiles(office).has("France | 8 of 34 | 26 days left | 0 worked there")
  })
}

test "the days that changed since she confirmed are on one line" {
  play(() => {
    (ann, ann_id, clerk) = ann_in_france(wednesdays_off)
    confirm(ann)
    office = clerk.open_tab("/team/2026/{ann_id}")
    choose(office, "Mar 2", "Mar 13", "Leave")
    office.click("Save 8 days")
    expect ann.open_tab("/years/2026").texts(css(".changes li"))
      == ["Mar 2 – Mar 13: was Luxembourg, now Leave"]
  })
}

test "a line keeps the Wednesday and the Saturday that it has, and offers the other Wednesday" {
  play(() => {
    (ann, _, _) = ann_in_france(wednesdays_off)
    dates: List<Str> = ["03-04", "03-05", "03-06", "03-07", "03-09", "03-10", "03-12"]
    set_exceptions(ann, dates, entry(each("FR", "Sick")))
    tab = ann.open_tab("/years/2026")
    tab.click("Mar 4 – Mar 12")
    expect boxes(tab) == ["Include the other weekend days and holidays", "Include 1 usual day off"]
    tab.type("Any status", "Belgium")
    tab.click("Save 7 days")
    expect lines(tab) == ["Mar 4 – Mar 12 7 days Belgium"] and tab.is_visible("Mar 11: Day off")
  })
}

test "a drag over several lines leaves a day off as it was, whatever its entry" {
  play(() => {
    (ann, _, _) = ann_in_france(wednesdays_off)
    (code, wednesday) =
      each(("Off", "Day off"), ("Sick", "Sick"), ("DE", "Germany"), ("Lv", "Leave"))
    set_exceptions(ann, ["03-02", "03-03", "03-05", "03-06"], entry("FR"))
    set_exceptions(ann, ["03-04"], entry(code))
    tab = ann.open_tab("/years/2026")
    expect lines(tab).size == 3
    choose(tab, "Mar 2", "Mar 6", "Belgium")
    expect boxes(tab) == ["Include 1 usual day off"] and tab.is_visible(keeps_its_entry)
    tab.click("Save 4 days")
    expect tab.is_visible("Mar 4: {wednesday}")
  })
}

test "a drag over part of a sick fortnight leaves its Wednesday sick, unless the box is ticked" {
  play(() => {
    (ann, ann_id, clerk) = ann_in_france(wednesdays_off)
    office = clerk.open_tab("/team/2026/{ann_id}")
    choose(office, "Mar 2", "Mar 13", "Sick")
    office.click("Include 2 usual days off")
    office.click("Save 10 days")

    choose(office, "Mar 9", "Mar 13", "France")
    expect boxes(office) == ["Include 1 usual day off"] and save_button(office) == "Save 4 days"
    expect office.is_visible(keeps_its_entry)
    (is_ticked, in_france, sick) = each((false, 4, 6), (true, 5, 5))
    if is_ticked { office.click("Include 1 usual day off") }
    expect office.is_visible(keeps_its_entry) == not is_ticked
    office.click("Save {in_france} days")
    expect tiles(office).has("France | {in_france} of 34 | {34 - in_france} days left")
    expect tiles(office).has("Leave | 0 | and {sick} days sick")
    expect office.is_visible("Mar 11: Sick") == not is_ticked
    expect answered_days(ann, :employee).is_empty()
  })
}

test "a range that's typed from a day off's square or line leaves that day as it was" {
  play(() => {
    (ann, _, _) = ann_in_france(wednesdays_off)
    set_exceptions(ann, ["03-04"], entry("Off"))
    tab = ann.open_tab("/years/2026")
    tab.click(each("Mar 4: Day off", "Wed, Mar 4"))
    tab.type("First day", "2026-03-02")
    tab.type("Last day", "2026-03-13")
    tab.type("Any status", "France")
    expect boxes(tab) == [weekends_box, "Include 2 usual days off"]
    expect tab.is_visible(keeps_its_entry)
    tab.click("Save 8 days")
    expect tiles(tab).has("France | 8 of 34 | 26 days left") and tab.is_visible("Mar 4: Day off")
  })
}

const first_week: List<Str> = ["03-02", "03-03", "03-04", "03-05", "03-06"]

test "a drag doesn't turn a Wednesday that she worked into leave, and says that it stays" {
  play(() => {
    (ann, _, _) = ann_in_france(wednesdays_off)
    set_exceptions(ann, first_week, entry("FR"))
    tab = ann.open_tab("/years/2026")
    (last, box, leave) =
      each(("Mar 6", "Include 1 usual day off", 4), ("Mar 13", "Include 2 usual days off", 8))
    choose(tab, "Mar 2", last, "Leave")
    expect boxes(tab).has(box) and tab.is_visible(keeps_its_entry)
    tab.click("Save {leave} days")
    expect tiles(tab).has("Leave | {leave} | and 0 days sick")
    expect tiles(tab).has("France | 1 of 34 | 33 days left")
  })
}

test "her own line has its Wednesday with no box, while its dates are as they were" {
  play(() => {
    (ann, _, _) = ann_in_france(wednesdays_off)
    set_exceptions(ann, first_week, entry("FR"))
    tab = ann.open_tab("/years/2026")
    tab.click("Mar 2 – Mar 6")
    tab.type("Any status", "Belgium")
    expect boxes(tab).is_empty() and save_button(tab) == "Save 5 days"
    tab.type("Last day", "2026-03-05")
    expect boxes(tab) == ["Include 1 usual day off"] and save_button(tab) == "Save 3 days"
    tab.type("Last day", "2026-03-06")
    expect boxes(tab).is_empty() and not tab.is_visible(keeps_its_entry)
    tab.click("Save 5 days")
    expect lines(tab) == ["Mar 2 – Mar 6 5 days Belgium"]
  })
}

test "the other side's line is a range like any other, and Clear still has its day off" {
  play(() => {
    (ann, ann_id, clerk) = ann_in_france(wednesdays_off)
    set_exceptions(ann, first_week, entry("FR"))
    set_records(clerk, ann_id, first_week, entry("FR"))
    side = each(Side.employee, Side.payroll)
    tab = open_year(side, ann, ann_id, clerk)
    their_list = if side is :employee { ".entries:last-child" } else { ".entries:first-child" }
    tab.click(css("{their_list} li button"))
    expect boxes(tab) == ["Include 1 usual day off"] and save_button(tab) == "Save 4 days"
    tab.click("Clear 5 days")
    expect answered_days(ann, side).is_empty() and answered_days(ann, side.other()).size == 5
  })
}

test "an open line doesn't take in a day off that's answered elsewhere meanwhile" {
  play(() => {
    (ann, _, _) = ann_in_france(wednesdays_off)
    set_exceptions(ann, first_week + ["03-09", "03-10", "03-12"], entry("FR"))
    tab = ann.open_tab("/years/2026")
    tab.click("Mar 2 – Mar 12")
    expect save_button(tab) == "Save 8 days" and not tab.is_visible(keeps_its_entry)
    set_exceptions(ann, ["03-04"], entry("Sick"))
    set_exceptions(ann, ["03-11"], entry("FR"))
    both_kept = "2 usual days off are skipped, and keep their entries."
    expect becomes_true(15s, () => tab.is_visible(both_kept))
    expect boxes(tab).has("Include 2 usual days off") and save_button(tab) == "Save 7 days"
  })
}

test "a day off still ends a line of unexplained days" {
  play(() => {
    (ann, _, _) = ann_in_france("LU ? Off ? LU")
    expect ann.open_tab("/years/2026").texts(css(".unexplained-days li button"))[..2]
      == ["Tue, Jan 6", "Thu, Jan 8"]
  })
}

test "a range of the whole year has her 202 working days, and can be given all the rest" {
  play(() => {
    (ann, _, _) = ann_in_france(wednesdays_off)
    tab = ann.open_tab("/years/2026")
    tab.click("Jan 2: Luxembourg")
    tab.type("Last day", "2026-12-31")
    tab.type("Any status", "France")
    tab.click("Save 202 days")
    expect lines(tab) == ["Jan 2 – Dec 31 202 days France"]

    tab.click("Jan 2 – Dec 31")
    tab.type("First day", "2026-01-01")
    for box in [weekends_box, "Include 52 usual days off"] { tab.click(box) }
    tab.click("Save 365 days")
    expect totals_of(ann) == "FR 365"
  })
}

test "a range that's saved before she has a usual week keeps the days off that it covered" {
  play(() => {
    (ann, ann_id, clerk) = ann_in_france(none)
    office = clerk.open_tab("/team/2026/{ann_id}")
    choose(office, "Sep 1", "Oct 23", "France")
    office.click("Save 39 days")

    add_week(ann, "01-01", "12-31", wednesdays_off)
    tab = ann.open_tab("/years/2026")
    expect tiles(tab)[..2] == ["Luxembourg | 171 | Days worked", "France | 39 of 34 | 5 days over"]
    expect tab.is_visible("France: the limit of 34 days is crossed on Oct 19.")

    // README.md says to clear such a line, and enter it again.
    wait(5s)
    office.click("Sep 1 – Oct 23")
    office.click("Clear 39 days")
    choose(office, "Sep 1", "Oct 23", "France")
    office.click("Save 31 days")
    expect totals_of(ann) == "LU 171, FR 31"
  })
}

test "typing other dates into a line adds those, and doesn't move it" {
  play(() => {
    (ann, _, _) = ann_in_france(wednesdays_off)
    tab = ann.open_tab("/years/2026")
    choose(tab, "Mar 2", "Mar 13", "France")
    tab.click("Save 8 days")
    tab.click("Mar 2 – Mar 13")
    tab.type("First day", "2026-03-16")
    tab.type("Last day", "2026-03-27")
    tab.click("Save 8 days")
    expect tiles(tab).has("France | 16 of 34 | 18 days left")
    expect lines(tab) == ["Mar 2 – Mar 27 16 days France"]
  })
}
