import tasks
import test_tabs { css }
import server/scenarios { becomes_true }
import ./calendars
import ./helpers {
  add_week, day_of, entry, invited, on, pick, set_exceptions, set_records, signed_in, tiles,
  totals_of,
}
import ./limits
import ./main { play }
import ./statements

with scenarios

test "a record beats a usual week, whichever came first, and isn't a disagreement" {
  play(() => {
    ((ann, ann_id), clerk) = (invited("ann"), signed_in("admin"))
    set_records(clerk, ann_id, ["03-06"], entry("Lv"))
    add_week(ann, "01-01", "12-31", "LU LU LU LU FR")
    set_records(clerk, ann_id, ["03-13"], entry("DE"))
    expect totals_of(ann) == "LU 204, FR 48, DE 1"
    expect day_of(ann, "03-13").disagreement() is none
  })
}

test "neither side's write or removal touches the other's entry" {
  play(() => {
    ((ann, ann_id), clerk) = (invited("ann"), signed_in("admin"))
    set_exceptions(ann, ["03-02", "03-03"], entry("FR"))
    set_records(clerk, ann_id, ["03-02", "03-03"], entry("Lv"))
    set_exceptions(ann, ["03-02"], none)
    set_records(clerk, ann_id, ["03-03"], none)
    expect (day_of(ann, "03-02").exception, day_of(ann, "03-02").record) == (none, entry("Lv"))
    expect (day_of(ann, "03-03").exception, day_of(ann, "03-03").record) == (entry("FR"), none)
  })
}

test "when two clerks and the employee write at once, one clerk is refused and she isn't" {
  play(() => {
    simulate(only: [], () => {
      ((ann, id), (paul, _), admin) = (invited("ann"), invited("paul", :clerk), signed_in("admin"))
      (nothing_yet, date) = (Seen<List<DatedEntry>>.of([]), [on("03-02")])
      writes = [
        (copy ann, Server.statements.set_exceptions(2026, nothing_yet, date, entry("FR"))),
        (paul, Server.payroll.set_records(id, 2026, nothing_yet, date, entry("DE"))),
        (admin, Server.payroll.set_records(id, 2026, nothing_yet, date, entry("BE"))),
      ]

      were_saved = tasks.map_index(3, i => writes[i].0.post_call(writes[i].1).status() == 200)
      expect were_saved[0] and were_saved[1] != were_saved[2]
      expect day_of(ann, "03-02").exception == entry("FR")
      expect day_of(ann, "03-02").record == entry(if were_saved[1] { "DE" } else { "BE" })
    })
  })
}

test "only another clerk keeps someone's records" {
  play(() => {
    ((ann, ann_id), (paul, paul_id)) = (invited("ann"), invited("paul", :clerk))
    recording = Server.payroll.set_records(
      each(ann_id, paul_id),
      2026,
      Seen.of([]),
      [on("03-02")],
      entry("FR"),
    )
    expect ann.send(recording) fails e and e.kind is :forbidden
    expect ann.send(Server.calendars.of_employee(paul_id, 2026)) fails e and e.kind is :forbidden
    expect set_records(paul, paul_id, ["03-02"], entry("LU")) fails e
      and e.message.contains("Another clerk")
    expect set_records(paul, "nobody", ["03-02"], entry("LU")) fails e and e.kind is :not_found
  })
}

test "a clerk records a trip, and the employee's open page shows both versions" with test_tabs {
  play(() => {
    ((ann, ann_id), clerk) = (invited("ann"), signed_in("admin"))
    clerk.send(Server.limits.add(2026, :france, 1))
    set_exceptions(ann, ["03-02", "03-03"], entry("FR", "At home"))
    (hers, office) = (ann.open_tab("/years/2026"), clerk.open_tab("/team/2026/{ann_id}"))
    expect not office.is_visible("Add a usual week")
    office.click("Mar 3: France")
    pick(office, "Germany")
    office.type("Note", "Trier")
    expect office.is_visible(
      "ann says something else about 1 day. Both versions will be kept, for review."
    )
    office.click("Save 1 day")

    expect becomes_true(15s, () => hers.is_visible("Mar 3: France or Germany, in dispute"))
    expect tiles(hers)[..2] == [
      "France | 1 of 1 | 0 days left | 1 more in dispute",
      "Germany | 0 | No limit set | 1 more in dispute",
    ]
    expect hers.texts(css(".limit-warning"))
      == ["France: the limit of 1 day may be crossed, depending on the days in dispute."]
    hers.click("Mar 3: France or Germany, in dispute")
    expect hers.texts(css(".sources > div"))
      == ["Exception France At home", "Payroll's record Germany Trier"]
  })
}
