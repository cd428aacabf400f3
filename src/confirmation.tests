// Scenes about confirming a year and reopening it.
import calls { Seen }
import tasks
import test_tabs { BrowserTab, css }
import server/scenarios { kill, start, wait }
import ../share/confirming
import ../share/confirming { Stage }
import ../share/usual_weeks { Stretch }
import ../share/years
import ./calendars
import ./helpers {
  add_week, ann_in_france, ann_with, confirm, confirm_from, day_of, entry, invited, on, pick,
  reopen, set_exceptions, set_records, signed_in, stretch, wednesdays_off, year_of,
}
import ./limits
import ./main { play }
import ./payroll
import ./statements

with scenarios

test "a year is confirmed once its last weekday is explained, and is then locked" {
  play(() => {
    (ann, _) = invited("ann")
    add_week(ann, "01-01", "12-30", "LU LU LU LU FR")
    expect confirm(ann) fails e
      and e.message == "Every weekday needs a status before you confirm, and 1 day has none."
    set_exceptions(ann, ["12-31"], entry("Lv"))
    confirm(ann)
    kill()
    start([])
    expect year_of(ann).stage is :complete

    locked = "You've confirmed 2026. Reopen it to make a change."
    removing = Server.statements.remove_week(2026, Seen.of(year_of(ann).stretches[0]))
    expect ann.send(removing) fails e and e.message == locked
    expect add_week(ann, "01-01", "01-31", "LU LU LU LU LU") fails e and e.message == locked
    expect set_exceptions(ann, ["12-31"], none) fails e and e.message == locked
    reopen(ann)
    set_exceptions(ann, ["12-31"], none)
    expect year_of(ann).stage is :in_progress
  })
}

test "a year that's still going can't be confirmed" {
  play(() => {
    (ann, _) = invited("ann")
    week = stretch("01-01", "12-31", "LU LU LU LU FR")
    this_year = Stretch { ..week, first: years.first_day(2027), last: years.last_day(2027) }
    ann.send(Server.statements.save_week(2027, Seen.of([]), none, this_year))
    expect ann.send(confirm_from(ann.send(Server.calendars.mine(2027)))) fails e
      and e.message.contains("from 1 December")
    expect ann.send(Server.calendars.mine(2027)).obstacle is some(:too_early)
  })
}

test "a late Reopen doesn't undo a newer confirmation" {
  play(() => {
    (ann, _) = invited("ann")
    add_week(ann, "01-01", "12-31", "LU LU LU LU FR")
    confirm(ann)
    late = Server.statements.reopen(2026, Seen.of(year_of(ann).confirmed_at else never))
    reopen(ann)
    wait(1m)
    confirm(ann)
    expect ann.send(late) fails e and e.code == "changed_elsewhere"
  })
}

test "a late Confirm doesn't move the time of her confirmation, or undo a Reopen" {
  play(() => {
    (ann, _) = invited("ann")
    add_week(ann, "01-01", "12-31", "LU LU LU LU LU")
    late = confirm_from(year_of(ann))
    confirm(ann)
    confirmed_at = year_of(ann).confirmed_at
    wait(1m)
    expect ann.send(late) fails e and e.code == "changed_elsewhere"
    expect year_of(ann).confirmed_at == confirmed_at

    reopen(ann)
    kill()
    start([])
    expect ann.send(late) fails e and e.code == "changed_elsewhere"
    expect year_of(ann).stage is :in_progress
    confirm(ann)
    expect year_of(ann).stage is :complete
  })
}

test "if payroll takes away a day's only status, she can't confirm again until it's explained" {
  play(() => {
    ((ann, ann_id), clerk) = (invited("ann"), signed_in("admin"))
    add_week(ann, "01-01", "12-30", "LU LU LU LU FR")
    set_records(clerk, ann_id, ["12-31"], entry("Lv"))
    confirm(ann)
    set_records(clerk, ann_id, ["12-31"], none)
    expect year_of(ann).stage is :out_of_date
    expect confirm(ann) fails e and e.message.contains("1 day has none")
  })
}

test "of a record and a Confirm that race, just the first is accepted" {
  play(() => {
    simulate(only: [], () => {
      ((ann, ann_id), clerk) = (invited("ann"), signed_in("admin"))
      add_week(ann, "01-01", "12-31", "LU LU LU LU FR")
      writes = [
        (copy ann, confirm_from(year_of(ann))),
        (clerk, Server.payroll.set_records(ann_id, 2026, Seen.of([]), [on("03-02")], entry("DE"))),
      ]

      were_saved = tasks.map_index(2, i => writes[i].0.post_call(writes[i].1).status() == 200)
      expect were_saved[0] != were_saved[1]
      expect year_of(ann).stage == if were_saved[0] { Stage.complete } else { Stage.in_progress }
    })
  })
}

test "if two of her screens confirm at once, just one is accepted" {
  play(() => {
    simulate(only: [], () => {
      (ann, _) = invited("ann")
      add_week(ann, "01-01", "12-31", "LU LU LU LU FR")
      call = confirm_from(year_of(ann))
      were_saved = tasks.map_index(2, _ => ann.post_call(call).status() == 200)
      expect were_saved[0] != were_saved[1]
    })
  })
}

// ## Through the page

test "an employee confirms her own version of the year, and reopens it" with test_tabs {
  play(() => {
    ((ann, ann_id), clerk) = (invited("ann"), signed_in("admin"))
    clerk.send(Server.limits.add(2026, :france, 34))
    tab = ann.open_tab("/years/2026")
    expect tab.is_disabled("Confirm 2026") and tab.is_visible("Not started")

    add_week(ann, "01-01", "12-31", "LU LU LU LU FR")
    set_exceptions(ann, ["03-02"], entry("FR"))
    set_records(clerk, ann_id, ["03-02"], entry("DE"))
    tab.reload()
    tab.click("Confirm 2026")
    expect tab.is_visible("Luxembourg: 203 days. France: 51 days, which is over the limit.")
    tab.click("Yes, confirm")
    expect tab.is_visible("You confirmed on Mar 1, 2027. Payroll has 1 day to review.")
    expect not tab.is_visible("Add a usual week")
    tab.click("Mar 3: Luxembourg")
    expect tab.is_visible("You've confirmed 2026. Reopen it to make a change.")
    tab.click("Close")

    tab.click("Reopen")
    tab.click("Yes, reopen")
    expect tab.is_visible("In progress") and tab.is_visible("Add a usual week")
  })
}

// She says France for 34 days, and payroll disputes one of them, so 33 are counted.
test "as she confirms, she's called over a limit only if her own account has more days than that"
    with test_tabs {
  play(() => {
    ((ann, ann_id), clerk) = (invited("ann"), signed_in("admin"))
    (limit, remark) = each((35, ""), (34, ""), (33, ", which is over the limit"))
    clerk.send(Server.limits.add(2026, :france, limit))
    add_week(ann, "01-01", "12-31", "LU LU LU LU LU")
    add_week(ann, "01-01", "08-31", "LU LU LU LU FR")
    set_exceptions(ann, ["03-06"], entry("FR"))
    set_records(clerk, ann_id, ["03-06"], entry("DE"))
    tab = ann.open_tab("/years/2026")
    tab.click("Confirm 2026")
    expect tab.is_visible("Luxembourg: 220 days. France: 34 days{remark}.")
  })
}

test "she's asked to confirm a country even if all its days are in dispute" with test_tabs {
  play(() => {
    (ann, ann_id, clerk) = ann_with("LU LU LU LU LU")
    set_exceptions(ann, ["03-02"], entry("BE"))
    set_records(clerk, ann_id, ["03-02"], entry("DE"))
    tab = ann.open_tab("/years/2026")
    tab.click("Confirm 2026")
    expect tab.is_visible("Luxembourg: 253 days. Belgium: 1 day.")
  })
}

test "an out-of-date year stays locked, and says whether she can just confirm again"
    with test_tabs {
  play(() => {
    ((ann, ann_id), clerk) = (invited("ann"), signed_in("admin"))
    add_week(ann, "01-01", "12-30", "LU LU LU LU FR")
    set_records(clerk, ann_id, ["12-31"], entry("Lv"))
    confirm(ann)
    (record, advice) = each(
      (some(entry("Sick")), "Confirm again if they're right, or reopen the year."),
      (none, "Reopen the year to finish it."),
    )
    set_records(clerk, ann_id, ["12-31"], record)

    tab = ann.open_tab("/years/2026")
    expect tab.is_visible("Payroll's records have changed since you confirmed. {advice}")
    expect tab.is_disabled("Confirm 2026") == (record is none)
    expect not tab.is_visible("Add a usual week")
    expect clerk.open_tab("/team/2026").texts(css(".stats > div"))[..3]
      == ["Complete 0 of 1", "To review 0", "Still to confirm 1"]
  })
}

test "a clerk is only warned of a record that would contradict her, or undo her confirmation"
    with test_tabs {
  play(() => {
    (ann, ann_id, clerk) = ann_with("LU LU LU LU FR")
    set_exceptions(ann, ["03-02"], entry("BE"))
    confirm(ann)
    office = clerk.open_tab("/team/2026/{ann_id}")
    office.click("Mar 2: Belgium")
    pick(office, "Belgium")
    expect office.count(css("dialog .alert")) == 0
    pick(office, "Germany")
    expect office.texts(css("dialog .alert"))
      == ["ann says something else about 1 day. Both versions will be kept, for review."]
  })
}

test "a record that changes a confirmed year warns the clerk, and is shown to her" with test_tabs {
  play(() => {
    (ann, ann_id, clerk) = ann_with("LU LU LU LU FR")
    confirm(ann)
    office = clerk.open_tab("/team/2026/{ann_id}")
    expect not office.is_visible("Reopen")
    office.click("Mar 6: France")
    pick(office, "Leave")
    expect office.has_text(css("dialog"), "it will have to be confirmed again")
    office.click("Save 1 day")

    tab = ann.open_tab("/years/2026")
    expect tab.texts(css(".changes li")) == ["Fri, Mar 6: was France, now Leave"]
    tab.click("Confirm 2026")
    tab.click("Yes, confirm")
    expect tab.is_visible("Complete")
  })
}

test "a record that arrives while she's being asked stops the confirmation" with test_tabs {
  play(() => {
    (ann, ann_id, clerk) = ann_with("LU LU LU LU FR")
    tab = ann.open_tab("/years/2026")
    tab.click("Confirm 2026")
    set_records(clerk, ann_id, ["03-02"], entry("DE"))
    wait(15s)
    tab.click("Yes, confirm")
    expect year_of(ann).stage is :in_progress
    expect tab.has_text(css("body"), "changed since")
  })
}

// Her phone may hear of the changes while it's asking her, or be offline meanwhile.
test "a Confirm that was asked before she reopened elsewhere is refused, and the next one isn't"
    with test_tabs {
  play(() => {
    (ann, _) = invited("ann")
    add_week(ann, "01-01", "12-31", "LU LU LU LU LU")
    phone = ann.open_tab("/years/2026")
    (is_offline, pause) = (each(true, false), each(0s, 15s))
    if is_offline { phone.set_network(:offline) }
    phone.click("Confirm 2026")
    confirm(ann)
    wait(pause)
    reopen(ann)
    wait(15s)
    phone.set_network(:ok)

    // A phone that has shown the year as confirmed has dropped its question.
    if is_offline or pause == 0s { phone.click("Yes, confirm") }
    expect not phone.is_visible("Yes, confirm")
    expect year_of(ann).stage is :in_progress

    phone.click("Confirm 2026")
    phone.click("Yes, confirm")
    expect year_of(ann).stage is :complete
  })
}

test "a clerk is warned before she clears a record that was confirmed, and can keep it"
    with test_tabs {
  play(() => {
    (ann, ann_id, clerk) = ann_with("LU LU LU LU FR")
    set_records(clerk, ann_id, ["03-02"], entry("Lv"))
    confirm(ann)
    office = clerk.open_tab("/team/2026/{ann_id}")
    office.click("Mar 2: Leave")
    office.click("Clear 1 day")
    expect year_of(ann).stage is :complete
    expect office.has_text(css("body"), "it will have to be confirmed again")
    office.click("Keep")
    expect year_of(ann).stage is :complete
  })
}

// The Monday has a usual week, the Saturday has none, and 1 May is a holiday.
test "a clerk is warned first of every change that would undo a confirmation, and of no other"
    with test_tabs {
  set_time_limit(5m)
  play(() => {
    ((ann, ann_id), clerk) = (invited("ann"), signed_in("admin"))
    date = each("03-02", "03-07", "05-01")
    add_week(ann, "01-01", "12-31", "LU LU LU LU LU")
    set_exceptions(ann, [date], each(none, some(entry("FR"))))
    set_records(clerk, ann_id, [date], entry(each("LU", "FR")))
    confirm(ann)

    office = clerk.open_tab("/team/2026/{ann_id}")
    office.click(css("#day-{on(date).day_of_year()}"))
    is_clearing = each(true, false)
    if is_clearing { office.click("Clear 1 day") } else { pick(office, "France") }

    was_warned = office.has_text(css("body"), "so it will have to be confirmed again")
    if was_warned { expect year_of(ann).stage.is_confirmed() }
    if not is_clearing {
      office.click("Save 1 day")
    } else if was_warned {
      office.click("Yes, clear")
    }

    expect day_of(ann, date).record == if is_clearing { none } else { some(entry("FR")) }
    expect was_warned == (year_of(ann).stage is :out_of_date)
  })
}

test "a record that arrives while a clerk is being asked isn't cleared unseen" with test_tabs {
  play(() => {
    ((ann, ann_id), clerk, (paul, _)) =
      (invited("ann"), signed_in("admin"), invited("paul", :clerk))
    add_week(ann, "01-01", "12-31", "LU LU LU LU FR")
    set_records(clerk, ann_id, ["03-02"], entry("Lv"))
    confirm(ann)
    office = clerk.open_tab("/team/2026/{ann_id}")
    office.click("Mar 2: Leave")
    office.click("Clear 1 day")
    set_records(paul, ann_id, ["03-02"], entry("Lv", "Approved"))
    wait(15s)
    office.click("Yes, clear")
    expect day_of(ann, "03-02").record == entry("Lv", "Approved")
    expect office.has_text(css("body"), "changed since")
  })
}

const confirmation_warning =
  "This changes a year that ann has confirmed, so it will have to be confirmed again."

const missed_her_confirm =
  "ann has confirmed 2026 since this screen showed it, so nothing was saved. Look it over again."

// The press is sent once the connection is back.
fn press_offline(office: BrowserTab, button: Str, meanwhile: fn()) {
  office.set_network(:offline)
  meanwhile()
  office.click(button)
  wait(2s)
  office.set_network(:ok)
  wait(20s)
}

test "a save from a screen that missed her Confirm is refused, and is then warned about"
    with test_tabs {
  play(() => {
    (ann, ann_id, clerk) = ann_with(wednesdays_off)
    office = clerk.open_tab("/team/2026/{ann_id}")
    office.click("Apr 7: Luxembourg")
    office.type("Any status", "Sick")
    press_offline(office, "Save 1 day", () => confirm(ann))
    expect year_of(ann).stage is :complete and office.is_visible("Apr 7: Luxembourg")
    expect office.is_visible(missed_her_confirm) and office.is_visible(confirmation_warning)

    office.click("Save 1 day")
    expect office.is_visible("To confirm again") and office.is_visible("Apr 7: Sick")
  })
}

test "a clear from a screen that missed her Confirm is refused, and the next asks first"
    with test_tabs {
  play(() => {
    (ann, ann_id, clerk) = ann_with(wednesdays_off)
    set_records(clerk, ann_id, ["04-07"], entry("Sick"))
    office = clerk.open_tab("/team/2026/{ann_id}")
    office.click("Apr 7: Sick")
    press_offline(office, "Clear 1 day", () => confirm(ann))
    expect year_of(ann).stage is :complete and office.is_visible(missed_her_confirm)

    office.click("Clear 1 day")
    expect year_of(ann).stage is :complete and office.is_visible(confirmation_warning)
    office.click("Yes, clear")
    expect office.is_visible("To confirm again") and office.is_visible("Apr 7: Luxembourg")
  })
}

test "a record that undoes no confirmation is saved from a screen that missed it" with test_tabs {
  play(() => {
    (ann, ann_id, clerk) = ann_with(wednesdays_off)
    set_exceptions(ann, ["04-07"], entry("FR"))
    office = clerk.open_tab("/team/2026/{ann_id}")
    office.click("Apr 7: France")
    office.type("Any status", "Sick")
    press_offline(office, "Save 1 day", () => confirm(ann))
    expect office.count(css("dialog")) == 0
    expect office.is_visible("ann confirmed on Mar 1, 2027. You have 1 day to review.")
  })
}

// ## A change while her year is open in her window

const trip: [Str] = ["03-02", "03-03", "03-04", "03-05"]

const stopped =
  "That wasn't saved, because this has changed since you opened it. Please check it and try again."

fn press_confirm(tab: BrowserTab) {
  tab.click("Confirm 2026")
  tab.click("Yes, confirm")
}

fn answer(tab: BrowserTab, square: Str, status: Str) {
  tab.click(square)
  pick(tab, status)
  tab.click("Save 1 day")
}

// Her page shows the trip a moment after it's saved, so 10m is as late as she's still stopped.
test "a trip that her page shows stops one Confirm after her answer, unless she has reloaded"
    with test_tabs {
  play(() => {
    (ann, ann_id, clerk) = ann_in_france("LU LU LU LU FR")
    tab = ann.open_tab("/years/2026")
    set_records(clerk, ann_id, trip, entry("GB"))
    wait(each(5s, 10m))
    expect tab.is_visible("Mar 2: United Kingdom")
    reloads = each(false, true)
    if reloads { tab.reload() }
    answer(tab, "Mar 5: United Kingdom", "Luxembourg")
    press_confirm(tab)
    if not reloads {
      expect tab.is_visible(stopped) and tab.is_visible("In progress")
      press_confirm(tab)
    }

    expect tab.is_visible("To review") and not tab.is_visible(stopped)
  })
}

test "if she answers nothing, a trip stops one Confirm however long ago it came" with test_tabs {
  play(() => {
    (ann, ann_id, clerk) = ann_in_france("LU LU LU LU FR")
    tab = ann.open_tab("/years/2026")
    set_records(clerk, ann_id, trip, entry("GB"))
    wait(each(10m, 1h))
    expect tab.is_visible("Mar 2: United Kingdom")
    press_confirm(tab)
    expect tab.is_visible(stopped) and tab.is_visible("In progress")
    press_confirm(tab)
    expect tab.is_visible("Complete")
  })
}

test "the stop lapses if she saves something once her page has shown the trip for ten minutes"
    with test_tabs {
  play(() => {
    (ann, ann_id, clerk) = ann_in_france("LU LU LU LU FR")
    tab = ann.open_tab("/years/2026")
    set_records(clerk, ann_id, trip, entry("GB"))
    wait(5s)
    expect tab.is_visible("Mar 2: United Kingdom")
    wait(10m)
    answer(tab, "Mar 5: United Kingdom", "Luxembourg")
    press_confirm(tab)
    expect tab.is_visible("To review")
  })
}

test "her own answer stops a Confirm only if she gave it in another window" with test_tabs {
  play(() => {
    (ann, _, _) = ann_in_france("LU LU LU LU FR")
    tab = ann.open_tab("/years/2026")
    is_elsewhere = each(false, true)
    window = if is_elsewhere { ann.open_tab("/years/2026") } else { tab }
    answer(window, "Mar 5: Luxembourg", "Leave")
    wait(5s)
    press_confirm(tab)
    expect tab.is_visible(stopped) == is_elsewhere
    expect tab.is_visible(if is_elsewhere { "In progress" } else { "Complete" })
  })
}

test "a trip that's recorded while she's being asked leaves the year in progress" with test_tabs {
  play(() => {
    (ann, ann_id, clerk) = ann_in_france("LU LU LU LU FR")
    tab = ann.open_tab("/years/2026")
    tab.click("Confirm 2026")
    set_records(clerk, ann_id, trip, entry("GB"))
    wait(1m)
    tab.click("Yes, confirm")
    expect tab.is_visible(stopped) and tab.is_visible("In progress")
  })
}

test "she isn't stopped for the record that undid her confirmation, but is for a later one"
    with test_tabs {
  play(() => {
    (ann, ann_id, clerk) = ann_in_france("LU LU LU LU FR")
    confirm(ann)
    tab = ann.open_tab("/years/2026")
    records = each(1, 2)
    for date in trip[..records] {
      set_records(clerk, ann_id, [date], entry("GB"))
      wait(5s)
    }

    press_confirm(tab)
    expect tab.is_visible(if records == 1 { "Complete" } else { stopped })
  })
}
