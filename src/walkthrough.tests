// Reads the walk-through in README.md, and does what each of its sentences says.
import test_tabs { BrowserTab, css, open_blank_tab }
import server/scenarios
import server/scenarios { Checkpoint, becomes_true, checkpoint, wait }
import ./helpers { downloaded, pick, sign_in_by_form, tiles }
import ./main { play_with }

const readme: Str = embed "../README.md"

fn walkthrough() -> List<Str> {
  rest = readme.cut_text("## A first year, from start to finish\n").1 else panic("it has gone")
  rest.cut_text("\n## ").0.lines()
}

// The settings in the command that starts the server.
fn settings() -> List<Str> {
  command = walkthrough().filter_map(line => line.strip_suffix(" stet run"))[0]
  command.words().list()
}

data Step { title: Str, sentences: List<Str> }

fn steps() -> List<Step> {
  walkthrough().filter_map(line => {
    (title, body) = (try line.cut_text(". **").1).cut_text(".** ")
    text = body else panic("a step has only a title")
    Step { title, sentences: (text.strip_suffix(".") else text).split_text(". ").list() }
  })
}

// The table under the last step, in the form that `download` gives.
fn spreadsheet() -> List<Text> {
  walkthrough().filter_map(line => line.strip_prefix("| ")?.strip_suffix(" |")?.replace(" | ", "|"))
}

// A scene's server has a port of its own, in place of 8080.
fn printed_link(start: Checkpoint) -> Text {
  prefix: Text = "http://127.0.0.1:{scenarios.port}/reset#"
  expect becomes_true(20s, () => start.was_logged(prefix))
  printed = start.log_lines().join("\n")
  code = (printed.cut_text(prefix).1 else never).cut('"').0
  "/reset#{code}"
}

// An arm does only what its sentence tells the reader to do, and checks what it says that she sees.
// If that isn't enough to get through, it's README.md that has to say more.
fn follow(sentence: Str, window: BrowserTab, start: Checkpoint) {
  match sentence {
    "Open http://127.0.0.1:8080/limits/2026, and sign in with that address and password" => {
      window.visit("/limits/2026")
      sign_in_by_form(window, "you", "a-long-password")
    }
    `Choose France, type 34 under "Days a year", and press "Add limit"` => {
      window.type("Country", "France")
      window.type("Days a year", "34")
      window.click("Add limit")
    }
    `Go to "People", type Ann and ann@example.com, and press "Invite"` => {
      window.click("People")
      window.type("Their name", "Ann")
      window.type("Their email", "ann@example.com")
      window.click("Invite")
    }
    "No mail is sent on your own machine" => expect start.outgoing_calls("MAIL").is_empty()
    "The server prints it instead, with a link that begins `http://127.0.0.1:8080/reset#`" =>
      _ = printed_link(start)
    "Open that link in a private window, so that you stay signed in as the clerk in the first" =>
      window.visit(printed_link(start))
    `Type a password of eight characters or more that isn't a common one, and press "Set password"` => {
      window.type("Password", "anns-own")
      window.click("Set password")
    }
    `Then press "Sign in with it", and sign in as ann@example.com` => {
      window.click("Sign in with it")
      sign_in_by_form(window, "ann", "anns-own")
    }
    `Open http://127.0.0.1:8080/team/2026, click Ann, and press "Add a home"` => {
      window.visit("/team/2026")
      window.click("Ann")
      window.click("Add a home")
    }
    `Choose France, with 1 January 2020 as the first day, and press "Save home"` => {
      window.type("Country", "France")
      window.type("First day", "2020-01-01")
      window.click("Save home")
    }
    `Open http://127.0.0.1:8080/years/2026, and press "Add a usual week"` => {
      window.visit("/years/2026")
      window.click("Add a usual week")
    }
    "It starts as Luxembourg all year" => {
      expect window.value("First day") == "2026-01-01" and window.value("Last day") == "2026-12-31"
      for day in ["Monday", "Tuesday", "Wednesday", "Thursday", "Friday"] {
        expect window.value(day) == "LU"
      }
    }
    `Set Friday to France, and press "Save week"` => {
      window.type("Friday", "France")
      window.click("Save week")
    }
    "France is now 50 of 34, and a warning says that the limit is crossed on 4 September" => {
      expect tiles(window).has("France | 50 of 34 | 16 days over")
      expect window.is_visible("France: the limit of 34 days is crossed on Sep 4.")
    }
    "On her calendar, drag from 2 March to 5 March" =>
      window.drag("Mar 2: Luxembourg", "Mar 5: Luxembourg")
    `Choose United Kingdom from "Something else…", and press "Save 4 days"` => {
      window.type(css("select", showing: "Something else…"), "United Kingdom")
      window.click("Save 4 days")
    }
    "Reload her page first, since the app can stop a Confirm once if payroll changed her days while the page was open" =>
      window.reload()
    `Click 5 March, choose Luxembourg, and press "Save 1 day"` => {
      window.click("Mar 5: United Kingdom")
      pick(window, "Luxembourg")
      window.click("Save 1 day")
    }
    `Press "Confirm 2026", and then "Yes, confirm"` => {
      window.click("Confirm 2026")
      window.click("Yes, confirm")
    }
    `Her year is "To review"` => expect window.is_visible("To review")
    "France is 53 of 34, with 50 worked there and 1 more in dispute, since her days in the United Kingdom count against her home's limit too" =>
      expect tiles(window)
        .has("France | 53 of 34 | 19 days over | 50 worked there | 1 more in dispute")
    `Under "Where the accounts disagree", press "Count this" beside Ann's version` => {
      expect window.is_visible("Where the accounts disagree")
      expect window.texts(css(".version", showing: "Ann")) == ["Ann says Luxembourg Count this"]
      window.click("Count Luxembourg for Thu, Mar 5")
    }
    `The year is "Complete", and the limit is crossed on 14 August` => {
      expect window.is_visible("Complete")
      expect window.is_visible("France: the limit of 34 days is crossed on Aug 14.")
    }
    `Go to "Team", and press "Download CSV"` => {
      window.click("Team")
      window.click("Download CSV")
    }
    "The spreadsheet has this row:" => expect downloaded(window) == spreadsheet()
    else => panic("README.md says something that this test doesn't do: {sentence}")
  }
}

test "whoever follows the walk-through sees what it shows, and is never refused"
    with scenarios, test_tabs {
  set_time_limit(5m)
  expect steps().size == 9
  play_with(settings(), () => {
    start = checkpoint()
    (office, tab) = (open_blank_tab(browser: "office"), open_blank_tab(browser: "private"))

    // A window that's behind the other stops following changes, and catches up when it's shown.
    are_side_by_side = each(true, false)
    for step in steps() {
      (window, other) = if step.title.ends_with("as Ann") { (tab, office) } else { (office, tab) }
      if not are_side_by_side {
        other.hide()
        window.show()
      }

      for sentence in step.sentences {
        wait(2s)
        follow(sentence, window, start)
        expect window.texts(css("[role=alert]")).join("") == ""
      }
    }
  })
}
