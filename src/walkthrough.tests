// The walk-through in README.md, step by step. If a step changes here, change it there too.
import test_tabs { css, open_tab }
import server/scenarios { checkpoint, wait }
import ./helpers { download, mailed_code, pick, sign_in_by_form, tiles }
import ./main { play }

test "Ann's year goes from her invitation to the team's spreadsheet" with scenarios, test_tabs {
  set_time_limit(3m)
  play(() => {
    (office, since) = (open_tab("/", browser: "office"), checkpoint())
    sign_in_by_form(office, "admin", "a-password")
    office.visit("/limits/2026")
    office.type("Country", "France")
    office.type("Days a year", "34")
    office.click("Add limit")
    office.click("People")
    office.type("Their name", "Ann")
    office.type("Their email", "ann@example.com")
    office.click("Invite")

    tab = open_tab("/reset#{mailed_code("ann", since)}", browser: "ann")
    tab.type("Password", "anns-own-password")
    tab.click("Set password")
    tab.click("Sign in with it")
    sign_in_by_form(tab, "ann", "anns-own-password")

    office.visit("/team/2026")
    office.click("Ann")
    office.click("Add a home")
    office.type("Country", "France")
    office.type("First day", "2020-01-01")
    office.click("Save home")

    tab.visit("/years/2026")
    tab.click("Add a usual week")
    tab.type("Friday", "France")
    tab.click("Save week")
    expect tiles(tab).has("France | 50 of 34 | 16 days over")
    expect tab.is_visible("France: the limit of 34 days is crossed on Sep 4.")

    wait(5s)
    office.drag("Mar 2: Luxembourg", "Mar 5: Luxembourg")
    office.type("Any status", "United Kingdom")
    office.click("Save 4 days")

    wait(5s)
    tab.click("Mar 5: United Kingdom")
    pick(tab, "Luxembourg")
    tab.click("Save 1 day")
    tab.click("Confirm 2026")
    tab.click("Yes, confirm")
    expect tab.is_visible("To review")
    expect tiles(tab).has("France | 53 of 34 | 19 days over | 50 worked there | 1 more in dispute")

    wait(5s)
    office.click("Count Luxembourg for Thu, Mar 5")
    expect office.is_visible("Complete")
    expect office.is_visible("France: the limit of 34 days is crossed on Aug 14.")

    office.click("Team")
    expect download(office) == [
      "Employee|Email|Stage|Limits|Unexplained|In dispute|Luxembourg|France|United Kingdom|Lives in|Against France's limit",
      "Ann|ann@example.com|Complete|Over|0|0|201|50|3|France|53",
    ]
  })
}
