// Scenes about choosing days with a mouse. These need Chromium, since a tip has to have a place.
import test_tabs { BrowserTab, css }
import time { Date }
import server/scenarios { wait }
import ../share/days { Side }
import ./helpers { ann_with, on, open_year, wednesdays_off }
import ./main { play }

with scenarios, test_tabs

fn move_to(tab: BrowserTab, date: Date) {
  square = css("#day-{date.day_of_year()}")
  box = tab.bounding_box(square)
  tab.point_at(square, box.width / 2.0, box.height / 2.0)
}

test "a drag that rests at the end of each week opens the form for all of them" {
  play(() => {
    (ann, ann_id, clerk) = ann_with(wednesdays_off)
    tab = open_year(each(Side.employee, Side.payroll), ann, ann_id, clerk)
    (fridays, button): (List<Str>, Str) =
      each((["03-06", "03-13"], "Save 8 days"), (["03-06", "03-13", "03-20"], "Save 12 days"))
    move_to(tab, on("03-02"))
    tab.pointer_down()
    for i, friday in fridays {
      if i > 0 { wait(1s) }
      move_to(tab, on(friday))
    }

    tab.pointer_up()
    expect tab.texts(css("dialog .primary")) == [button]
  })
}

type Pause = nowhere | before_pressing | while_dragging

// It rests on a day in the middle of a month, and goes on to each of the eight days around that.
test "the days from the press to the release are chosen, wherever the pointer rests and goes next" {
  set_time_limit(3m)
  play(() => {
    tab = ann_with(wednesdays_off).0.open_tab("/years/2026")
    (pause, middle, far) =
      (each(Pause.nowhere, Pause.before_pressing, Pause.while_dragging), on("03-18"), on("03-02"))
    for step in [-8, -7, -6, -1, 1, 6, 7, 8] {
      next = middle.plus_days(step) else never
      (pressed, released) = if pause is :before_pressing { (next, far) } else { (far, next) }
      move_to(tab, middle)
      if pause is :before_pressing { wait(1s) }
      move_to(tab, pressed)
      tab.pointer_down()
      move_to(tab, middle)
      if pause is :while_dragging { wait(1s) }
      move_to(tab, released)
      tab.pointer_up()
      expect tab.texts(css("dialog h2")) == ["Mar 2 – Mar {next.day}"]
      tab.click("Cancel")
    }
  })
}

test "a drag that leaves the calendar chooses nothing, even if it comes back" {
  play(() => {
    tab = ann_with(wednesdays_off).0.open_tab("/years/2026")
    move_to(tab, on("03-02"))
    tab.pointer_down()
    move_to(tab, on("03-06"))
    expect tab.count(css(".day.dragged")) == 5
    tab.point_at(css("h1"), 5.0, 5.0)
    move_to(tab, on("03-13"))
    tab.pointer_up()
    expect tab.count(css("dialog")) == 0 and tab.count(css(".day.dragged")) == 0
  })
}

test "with no button held, resting on a day shows its tip" {
  play(() => {
    tab = ann_with(wednesdays_off).0.open_tab("/years/2026")
    move_to(tab, on("03-04"))
    wait(1s)
    expect tab.texts(css("[role=tooltip]")) == ["Day off"]
  })
}
