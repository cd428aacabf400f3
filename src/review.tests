// Scenes about a clerk's review of the days on which the accounts disagree.
import calls { Seen }
import test_tabs { css }
import server/scenarios { TestClient, wait }
import ../share/days { Day, Side }
import ../share/years
import ./helpers {
  ann_with, confirm, day_of, entry, invited, open_year, reopen, review, set_exceptions, set_records,
  signed_in, tiles, totals_of, year_of,
}
import ./main { play }
import ./payroll
import ./roles { Role }

with scenarios

// Ann says France for 2, 3 and 10 March. Payroll says Germany for the first two, and leave for the
// last. She has confirmed.
fn ann_in_dispute(role: Role = :employee) -> (TestClient, Text, TestClient) {
  (ann, ann_id, clerk) = ann_with("LU LU LU LU LU", role)
  set_exceptions(ann, ["03-02", "03-03", "03-10"], entry("FR", "At home"))
  set_records(clerk, ann_id, ["03-02", "03-03"], entry("DE", "Trier"))
  set_records(clerk, ann_id, ["03-10"], entry("Lv"))
  confirm(ann)
  (ann, ann_id, clerk)
}

test "a clerk reviews each run of days, and both versions stay on show" with test_tabs {
  play(() => {
    (ann, ann_id, clerk) = ann_in_dispute()
    office = clerk.open_tab("/team/2026/{ann_id}")
    expect office.texts(css(".when")) == ["Mar 2 – Mar 3 2 days", "Tue, Mar 10 1 day"]
    office.type("Reason for Mar 2 – Mar 3", "Hotel bill")
    office.click("Count Germany for Mar 2 – Mar 3")
    expect office.is_visible("ann confirmed on Mar 1, 2027. You have 1 day to review.")
    office.click("Count Leave for Tue, Mar 10")
    office.click("Count France for Tue, Mar 10")

    tab = ann.open_tab("/years/2026")
    expect tab.is_visible("Complete") and tab.count(css(".disagreement button")) == 0
    expect tab.texts(css(".version")) == [
      "You say France At home",
      "Payroll says Germany Trier Counted",
      "You say France At home Counted",
      "Payroll says Leave",
    ]
    expect tab.texts(css(".verdict")) == ["Reviewed by Admin: Hotel bill", "Reviewed by Admin"]
    expect tiles(tab)[1..3] == [
      "France | 1 | No limit set | 3 by the employee's account",
      "Germany | 2 | No limit set | 0 by the employee's account",
    ]
    tab.click("Mar 2: Germany")
    expect tab.texts(css(".sources > div:not(.beaten)")) == ["Payroll's record Germany Trier"]
  })
}

test "a clerk can split a line by giving part of it another note, and review each part"
    with test_tabs {
  play(() => {
    (ann, ann_id, clerk) = ann_in_dispute()
    office = clerk.open_tab("/team/2026/{ann_id}")
    office.click("Mar 3: France or Germany, in dispute")
    office.type("Note", "Trier, second day")
    office.click("Save 1 day")
    office.click("Count Germany for Mon, Mar 2")
    office.click("Count France for Tue, Mar 3")
    expect totals_of(ann) == "LU 251, FR 1, DE 1" and year_of(ann).stage is :to_review
  })
}

test "she can object to a review by changing her note, which leaves the others standing" {
  play(() => {
    (ann, ann_id, clerk) = ann_in_dispute()
    for date in ["03-02", "03-03", "03-10"] { review(clerk, ann_id, date, :payroll) }
    expect totals_of(ann) == "LU 251, FR 0, DE 2"
    reopen(ann)
    set_exceptions(ann, ["03-03"], entry("FR", "I came home a day early."))
    confirm(ann)
    expect totals_of(ann) == "LU 251, FR 0, DE 1" and year_of(ann).stage is :to_review
  })
}

test "a square shows what's counted, and its dialog dims each source that lost" with test_tabs {
  play(() => {
    (ann, ann_id, clerk) = ann_in_dispute()
    review(clerk, ann_id, "03-02", :payroll)
    review(clerk, ann_id, "03-03", :employee)
    set_records(clerk, ann_id, ["05-01"], entry("ES"))
    tab = ann.open_tab("/years/2026")
    expect tab.texts(css(".day.tone-germany")) == ["2 DE"]
    expect tab.texts(css(".day.tone-france")) == ["3 FR"]
    expect tab.texts(css(".day.disputed.tone-none")) == ["10 ≠"]
      and tab.count(css(".day.disputed")) == 1

    (square, counted) = each(
      ("Mar 3: France", "Exception France At home"),
      ("May 1: Spain", "Payroll's record Spain"),
      ("Jun 23: National Day", "Legal holiday Public holiday National Day"),
      ("Jun 24: Luxembourg", "Usual week Luxembourg"),
    )
    tab.click(square)
    expect tab.texts(css(".sources > div:not(.beaten)")) == [counted]
  })
}

test "a review that no longer applies isn't shown as the answer" with test_tabs {
  play(() => {
    (ann, ann_id, clerk) = ann_in_dispute()
    review(clerk, ann_id, "03-10", :payroll)
    set_records(clerk, ann_id, ["03-10"], entry("Sick"))
    tab = ann.open_tab("/years/2026")
    expect tab.count(css(".version.counted")) == 0 and tab.count(css(".verdict")) == 0
    tab.click("Mar 10: France or Sick, in dispute")
    expect tab.texts(css(".sources > div:not(.beaten)"))
      == ["Exception France At home", "Payroll's record Sick"]
  })
}

test "a clerk sees both versions of an open year, and reviews over a weekend once it's confirmed"
    with test_tabs {
  play(() => {
    (ann, ann_id, clerk) = ann_with("LU LU LU LU LU")
    set_exceptions(ann, ["03-06", "03-09"], entry("FR"))
    set_records(clerk, ann_id, ["03-06", "03-09"], entry("DE"))
    office = clerk.open_tab("/team/2026/{ann_id}")
    expect office.texts(css(".version")) == ["ann says France", "Payroll says Germany"]

    confirm(ann)
    office.reload()
    office.click("Count Germany for Mar 6 – Mar 9")
    expect totals_of(ann) == "LU 252, FR 0, DE 2"
  })
}

test "a review needs another clerk, a confirmed year and a disagreement that was seen" {
  play(() => {
    (ann, ann_id, clerk) = ann_in_dispute(:clerk)
    as_it_was = Seen<List<Day>>.of([day_of(ann, "03-02")])
    deciding = Server.payroll.review(ann_id, 2026, as_it_was, :employee, "")
    expect ann.send(deciding) fails e and e.message.contains("Another clerk")
    expect invited("bo").0.send(deciding) fails e and e.kind is :forbidden
    expect review(clerk, ann_id, "03-04", :payroll) fails e
      and e.message == "The two accounts agree about 2026-03-04."

    reopen(ann)
    expect clerk.send(deciding) fails e and e.message.contains("has to confirm")
    set_exceptions(ann, ["03-02"], entry("LU"))
    confirm(ann)
    expect clerk.send(deciding) fails e and e.code == "changed_elsewhere"
    set_records(clerk, ann_id, ["06-01"], entry("Lv"))
    expect review(clerk, ann_id, "03-02", :payroll) fails e and e.message.contains("has to confirm")
    expect year_of(ann).days.all(day => day.review is none)
  })
}

test "a clerk doesn't overturn another's review without noticing it" with test_tabs {
  play(() => {
    ((ann, ann_id, clerk), (paul, _)) = (ann_in_dispute(), invited("paul", :clerk))
    office = clerk.open_tab("/team/2026/{ann_id}")
    review(paul, ann_id, "03-10", :employee)
    wait(15s)
    office.click("Count Leave for Tue, Mar 10")
    expect day_of(ann, "03-10").review?.clerk_name == "paul"
    expect office.has_text(css("body"), "changed since")
  })
}

test "a year in which every day is disputed, with the longest notes, can be reviewed twice" {
  play(() => {
    ((ann, id), clerk) = (invited("ann"), signed_in("admin"))
    (dates, long) = (years.dates_in(2026).map(date => Text("{date}"[5..])), "😀".repeat(200))
    for _ in 0..2 {
      set_exceptions(ann, dates.map(date => date[..]), entry("FR", long))
      set_records(clerk, id, dates.map(date => date[..]), entry("DE", long))
    }

    confirm(ann)
    for side in Side.all {
      clerk.send(Server.payroll.review(id, 2026, Seen.of(year_of(ann).days), side, long))
    }

    expect totals_of(ann) == "FR 0, DE 365"
  })
}

test "random clicks and typing break neither side's screen" with test_tabs {
  set_time_limit(3m)
  play(() => {
    (ann, ann_id, clerk) = ann_in_dispute()
    open_year(each(Side.employee, Side.payroll), ann, ann_id, clerk).run_random_steps(60)
  })
}

test "a clerk can give her reason after she has chosen" with test_tabs {
  play(() => {
    (ann, ann_id, clerk) = ann_in_dispute()
    office = clerk.open_tab("/team/2026/{ann_id}")
    office.click("Count Leave for Tue, Mar 10")
    office.type("Reason for Tue, Mar 10", "Signed leave form")
    office.click(css(".version.counted button"))
    expect ann.open_tab("/years/2026").texts(css(".verdict"))
      == ["Reviewed by Admin: Signed leave form"]
    expect day_of(ann, "03-10").counted_status() == entry("Lv").status
  })
}

test "a reason that's typed can be saved with either version, whichever is counted so far"
    with test_tabs {
  play(() => {
    (ann, ann_id, clerk) = ann_in_dispute()
    if each(none, some(Side.employee), some(Side.payroll)) is some(so_far) {
      review(clerk, ann_id, "03-10", so_far)
    }

    (side, version) = each((Side.employee, 2), (Side.payroll, 3))
    office = clerk.open_tab("/team/2026/{ann_id}")
    office.type("Reason for Tue, Mar 10", "Her ticket")
    office.click(css(`[aria-label="Tue, Mar 10"]` + " > :nth-child({version}) button"))
    saved = day_of(ann, "03-10").current_review()
    expect saved?.counted == side and saved?.reason == "Her ticket"
  })
}
