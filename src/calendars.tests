import test_tabs { BrowserTab, css }
import server/scenarios
import ./helpers { add_week, entry, invited, set_exceptions, signed_in, tiles }
import ./main { play }

with scenarios, test_tabs

test "the app opens on last year, which is all unexplained at first" {
  play(() => {
    tab = invited("ann").0.open_tab("/")
    expect tab.address() == "/years/2026"
    expect tab.count(css(".day")) == 365 and tab.count(css(".day.unexplained")) == 254
    expect tab.texts(css(".unexplained-days li > *")) == ["Jan 2 – Dec 31", "254 days"]
    expect tiles(tab) == ["All days abroad | 0 | Outside Luxembourg", "Leave | 0 | and 0 days sick"]
    expect not tab.is_visible("Limits")
    tab.visit("/years/2028")
    expect tab.count(css(".day")) == 366
  })
}

test "the first year and the last only link to a year that there is" {
  play(() => {
    (year, neighbor) = each((2000, 2001), (2099, 2098))
    tab = invited("ann").0.open_tab("/years/{year}")
    expect tab.count(css(".year-switch a")) == 1
    expect tab.attribute("Go to {neighbor}", "href") == "/years/{neighbor}"
  })
}

test "the calendar, the totals and the warning agree with a count by hand" {
  play(() => {
    (ann, clerk) = (invited("ann").0, signed_in("admin"))
    clerk.send(Server.limits.add(2026, :france, 3))
    clerk.send(Server.limits.add(2026, :germany, 1))
    add_week(ann, "03-01", "03-31", "LU LU LU FR FR")
    set_exceptions(ann, ["03-06", "03-09"], entry("Lv"))
    set_exceptions(ann, ["03-10"], entry("Sick"))
    set_exceptions(ann, ["03-11"], entry("DE"))
    set_exceptions(ann, ["03-14"], entry("ES"))

    tab = ann.open_tab("/years/2026")
    expect tiles(tab) == [
      "Luxembourg | 11 | Days worked",
      "France | 7 of 3 | 4 days over",
      "Germany | 1 of 1 | 0 days left",
      "Spain | 1 | No limit set",
      "All days abroad | 9 | Outside Luxembourg",
      "Leave | 2 | and 1 day sick",
    ]
    expect tab.texts(css(".limit-warning")) == ["France: the limit of 3 days is crossed on Mar 19."]
    expect tab.texts(css(".unexplained-days li > *"))
      == ["Jan 2 – Feb 27", "41 days", "Apr 1 – Dec 31", "191 days"]
    expect tab.texts(css(".day.tone-france"))
      == ["5 FR", "12 FR", "13 FR", "19 FR", "20 FR", "26 FR", "27 FR"]
    expect tab.is_visible("Mar 14: Spain") and tab.is_visible("Mar 15: Weekend")
    expect tab.is_visible("Jun 23: National Day")

    // Of France's seven days, three are allowed.
    widths = [".allowed", ".excess"].map(part => {
      tab.attribute(css(".totals .tone-france {part}"), "style") else ""
    })

    expect widths[0].contains("42.857") and widths[1].contains("57.14")

    // 1 March is a Sunday, so it follows the seven initials and six blanks.
    expect tab.count(css(`.month[aria-label="March"] > span`)) == 13
  })
}

// March has four Fridays.
test "a tile says how far a total is from its limit, and only a crossed one is warned about" {
  play(() => {
    (ann, clerk) = (invited("ann").0, signed_in("admin"))
    (limit, remark, marked) = each(
      (10, "6 days left", ""),
      (9, "5 days left", "warning"),
      (4, "0 days left", "warning"),
      (3, "1 day over", "danger"),
    )
    clerk.send(Server.limits.add(2026, :france, limit))
    add_week(ann, "03-01", "03-31", "LU LU LU LU FR")
    tab = ann.open_tab("/years/2026")
    expect tiles(tab)[1] == "France | 4 of {limit} | {remark}"
    for mark in ["warning", "danger"] {
      expect tab.count(css(".totals small.{mark}")) == if mark == marked { 1 } else { 0 }
    }

    expect tab.texts(css(".limit-warning.danger")).join("")
      == if limit == 3 { "France: the limit of 3 days is crossed on Mar 27." } else { "" }
  })
}

test "the arrow keys move through the calendar, and stop at its ends" {
  play(() => {
    tab = invited("ann").0.open_tab("/years/2026")
    tab.focus("Jan 30: Unexplained")
    tab.press("down")
    tab.press("left")
    expect tab.is_focused("Feb 5: Unexplained")
    tab.focus("Jan 2: Unexplained")
    tab.press("up")
    expect tab.is_focused("Jan 2: Unexplained")
  })
}

test "a long list of unexplained days shows six runs, until the rest are asked for" {
  play(() => {
    (ann, _) = invited("ann")
    add_week(ann, "01-01", "12-31", "LU LU ? LU LU")
    tab = ann.open_tab("/years/2026")
    expect tab.count(css(".unexplained-days li")) == 6
    tab.click("Show 46 more")
    expect tab.texts(css(".unexplained-days li button")).last() == "Wed, Dec 30"
    expect tab.texts(css(".unexplained-days .badge")) == ["52"]
  })
}
