// Scenes about the spreadsheets that the page saves.
import calls { Seen }
import test_tabs { BrowserTab, css }
import server/scenarios
import ../share/days { Day }
import ../share/homes { belgium, france, home }
import ./helpers {
  add_home, add_week, ann_in_france, ann_with, ann_with_a_trip, confirm, day_of, download, entry,
  invited, reopen, review, set_exceptions, set_records, signed_in, wednesdays_off,
}
import ./limits
import ./main { play }
import ./payroll
import ./people

with scenarios, test_tabs

test "a year's spreadsheet has both versions of each day, and can't run a note as a formula" {
  play(() => {
    (ann, ann_id, clerk) = ann_with("LU LU LU LU FR")
    set_exceptions(ann, ["01-02", "01-03"], entry("BE", "=1+1"))
    set_records(clerk, ann_id, ["01-02", "01-03"], entry("DE", "Trier, by train"))
    confirm(ann)
    review(clerk, ann_id, "01-03", :payroll)

    lines = download(ann.open_tab("/years/2026"))
    expect lines.size == 1 + 261 + 1
    expect lines[1..5] == [
      "2026-01-01|Public holiday|Luxembourg|||||||",
      "2026-01-02|In dispute|France|Belgium|'=1+1|Germany|Trier, by train|||",
      "2026-01-03|Germany||Belgium|'=1+1|Germany|Trier, by train|Admin||",
      "2026-01-05|Luxembourg|Luxembourg|||||||",
    ]
  })
}

test "the team's spreadsheet has a column for each country" {
  play(() => {
    ((bo, _), (ann, _), clerk) = (invited("bo"), invited("ann"), signed_in("admin"))
    clerk.send(Server.limits.add(2026, :france, 34))
    add_week(ann, "01-01", "12-31", "LU LU LU LU FR")
    confirm(ann)
    add_week(bo, "03-02", "03-06", "BE BE LU LU LU")
    expect download(clerk.open_tab("/team/2026")) == [
      "Employee|Email|Stage|Limits|Unexplained|In dispute|Luxembourg|Belgium|France|Lives in|Against France's limit",
      "ann|ann@example.com|Complete|Over|0|0|204|0|50||50",
      "bo|bo@example.com|In progress|Home missing|249|0|3|2|0||0",
    ]
  })
}

// Ann says France for 2 to 6 March, and payroll says Germany for all but the last. The clerk
// upholds payroll on two days and Ann on one, and the fourth is still in dispute.
test "the team's spreadsheet counts a reviewed day as the clerk chose, and a disputed one nowhere" {
  play(() => {
    ((ann, ann_id), clerk) = (invited("ann"), signed_in("admin"))
    clerk.send(Server.limits.add(2026, :france, 2))
    add_week(ann, "01-01", "12-31", "LU LU LU LU LU")
    set_exceptions(ann, ["03-02", "03-03", "03-04", "03-05", "03-06"], entry("FR"))
    set_records(clerk, ann_id, ["03-02", "03-03", "03-04", "03-05"], entry("DE"))
    set_records(clerk, ann_id, ["06-01"], entry("DE"))
    confirm(ann)
    for date in ["03-02", "03-03"] { review(clerk, ann_id, date, :payroll) }
    review(clerk, ann_id, "03-04", :employee)
    expect download(clerk.open_tab("/team/2026")) == [
      "Employee|Email|Stage|Limits|Unexplained|In dispute|Luxembourg|France|Germany|Lives in|Against France's limit",
      "ann|ann@example.com|To review|May be over|0|1|248|2|3||2",
    ]
  })
}

test "a year's spreadsheet names a reviewer and a reason only while the review applies" {
  play(() => {
    (ann, ann_id, clerk) = ann_with("LU LU LU LU LU")
    set_exceptions(ann, ["01-02", "01-05"], entry("FR"))
    set_records(clerk, ann_id, ["01-02", "01-05"], entry("DE"))
    confirm(ann)
    seen = Seen<List<Day>>.of([day_of(ann, "01-02"), day_of(ann, "01-05")])
    clerk.send(Server.payroll.review(ann_id, 2026, seen, :employee, "Her ticket"))
    reopen(ann)
    set_records(clerk, ann_id, ["01-05"], entry("BE"))
    set_records(clerk, ann_id, ["01-04"], entry("ES"))  // a Sunday
    add_week(ann, "01-06", "01-06", "? ? ? ? ?")

    expect download(ann.open_tab("/years/2026"))[..6] == [
      "Date|Counted as|Usual week|Exception|Exception's note|Record|Record's note|Reviewed by|Reason|Lives in",
      "2026-01-01|Public holiday|Luxembourg|||||||",
      "2026-01-02|France|Luxembourg|France||Germany||Admin|Her ticket|",
      "2026-01-04|Spain||||Spain||||",
      "2026-01-05|In dispute|Luxembourg|France||Belgium||||",
      "2026-01-06|Unexplained||||||||",
    ]
  })
}

test "the team's spreadsheet has the days worked, then her homes, and the days against each limit" {
  play(() => {
    (_, ann_id, clerk) = ann_with_a_trip()
    for it in [france(), belgium()] { add_home(clerk, ann_id, it) }
    clerk.send(Server.people.set_disabled(invited("bob").1, true))
    expect download(clerk.open_tab("/team/2026")) == [
      "Employee|Email|Stage|Limits|Unexplained|In dispute|Luxembourg|Belgium|France|United Kingdom|Lives in|Against Belgium's limit|Against France's limit|Employment",
      "ann|ann@example.com|In progress|Over|0|0|217|0|33|4|France, Belgium|26|35|",
      "bob|bob@example.com|Not started|Within|254|0|0|0|0|0||0|0|Left",
    ]
  })
}

// Gives the "Limits" column of the team's spreadsheet.
fn limits_column(office: BrowserTab) -> List<Text> {
  download(office)[1..].map(line => Text(line.split('|').list()[3]))
}

// Gives those whom the list's "Limits" filter shows for that option, as in "Over 1".
fn filtered(office: BrowserTab, option: Str) -> List<Text> {
  office.click(css("button:not(th *)", text: "Limits"))
  office.click(css("label", text: option))
  names = office.texts(css("tbody .row-link"))
  office.press("escape")
  office.click("Reset")
  names
}

test "the spreadsheet and the filter only say \"Within\" where each day abroad has a limit at home" {
  play(() => {
    clerk = signed_in("admin")
    clerk.send(Server.limits.add(2026, :france, 34))
    ((ann, ann_id), (bo, bo_id), (cy, cy_id), (di, _), (ed, ed_id)) =
      (invited("ann"), invited("bo"), invited("cy"), invited("di"), invited("ed"))
    add_week(ann, "01-01", "12-31", "LU LU Off LU LU")
    set_exceptions(ann, ["03-02", "03-03", "03-05", "03-06"], entry("GB"))
    add_week(bo, "01-01", "12-31", "LU LU LU LU DE")
    add_week(cy, "01-01", "12-31", "LU LU LU BE BE")
    add_week(di, "01-01", "12-31", "LU LU LU LU FR")
    add_week(ed, "01-01", "12-31", "LU LU LU LU LU")
    add_home(clerk, ann_id, france())
    add_home(clerk, bo_id, home(:france, "2026-12-01"))
    for id in [cy_id, ed_id] { add_home(clerk, id, home(:belgium, "2020-01-01")) }

    office = clerk.open_tab("/team/2026")
    expect limits_column(office) == ["Within", "Home missing", "No limit", "Over", "Within"]
    expect filtered(office, "Within 2") == ["ann", "ed"]
    expect filtered(office, "Home missing 1") == ["bo"] and filtered(office, "No limit 1") == ["cy"]
    expect office.texts(css(".stats > div")).last() == "Over a limit 1"

    clerk.send(Server.limits.add(2026, :belgium, 34))
    add_home(clerk, bo_id, home(:germany, "2020-01-01"))
    expect limits_column(clerk.open_tab("/team/2026"))
      == ["Within", "No limit", "Over", "Over", "Within"]
  })
}

test "the team sorts from \"No limit\" to \"Over\", and a missing home only replaces \"Within\"" {
  play(() => {
    (_, _, clerk) = ann_in_france(wednesdays_off)
    ((bo, _), (cy, cy_id), (di, _), (ed, _), (flo, flo_id)) =
      (invited("bo"), invited("cy"), invited("di"), invited("ed"), invited("flo"))
    add_week(bo, "01-01", "12-31", "LU LU LU LU FR")
    add_home(clerk, cy_id, home(:belgium, "2020-01-01"))
    set_exceptions(cy, ["03-02"], entry("BE"))
    add_week(di, "01-01", "08-31", "LU LU LU LU FR")
    set_exceptions(ed, ["03-02"], entry("DE"))
    add_week(flo, "01-01", "08-31", "LU LU LU LU FR")
    set_exceptions(flo, ["03-02"], entry("FR"))
    set_records(clerk, flo_id, ["03-02"], entry("LU"))

    office = clerk.open_tab("/team/2026")
    expect limits_column(office)
      == ["Within", "Over", "No limit", "Close", "Home missing", "May be over"]
    office.click(css("th button", text: "Limits"))
    expect office.texts(css("tbody .row-link")) == ["cy", "ann", "ed", "di", "flo", "bo"]
    office.click("Home missing only")
    expect office.texts(css("tbody .row-link")) == ["ed", "di", "flo", "bo"]
  })
}

test "a year's spreadsheet ends with where she lived on each date" {
  play(() => {
    (ann, ann_id, clerk) = ann_with_a_trip()
    (on_the_3rd, on_the_4th) = if each(true, false) {
      for it in [france(), belgium()] { add_home(clerk, ann_id, it) }
      ("France", "Belgium")
    } else {
      add_home(clerk, ann_id, home(:france, "2026-03-04"))
      ("", "France")
    }

    lines = download(ann.open_tab("/years/2026"))
    expect lines.has("2026-03-03|United Kingdom|Luxembourg|||United Kingdom||||{on_the_3rd}")
    expect lines.has("2026-03-04|United Kingdom|Luxembourg|||United Kingdom||||{on_the_4th}")
  })
}
