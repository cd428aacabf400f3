import calls { Seen }
import server/access_test { Customer }
import server/scenarios { TestClient, anonymous }
import server/two_worlds
import ./account { joined, signed_in }
import ./main { play }
import ./office {
  add_week, confirm, entry, on, reopen, set_exceptions, set_records, stretch, year_of,
}
import ./people { invited }
import ./statements
import ./payroll
import ./calendars

// This fails if a user can see or change what's another's, or use what's only for staff. It finds
// each export by itself.
test "each route keeps users apart" with scenarios {
  set_time_limit(5m)
  access_test.run(play, set_up_users, [
    :shared("/_calls/account/join"),
    :shared("/_calls/reset/*"),
  ])
}

// The next two play a scene twice, changing only a secret, and fail if any route then sends an
// outsider something different.
test "only a clerk can tell what an employee's email address is" with scenarios {
  set_time_limit(5m)
  two_worlds.run(play, worlds => {
    (admin, (bo, _)) = (signed_in("admin"), invited("bo"))
    _ = worlds.secretly_either(
      owner: admin,
      outsiders: [bo, anonymous()],
      () => admin.post_call(Server.people.invite("Ann", "ann@example.com", :employee)),
      () => admin.post_call(Server.people.invite("Ann", "amy@example.com", :employee)),
    )
  })
}

// The test tries each word of the scene in each query, so this reads no calendar, with its 365
// dates.
test "no employee can tell where another worked, or that she was sick" with scenarios {
  set_time_limit(10m)
  two_worlds.run(play, worlds => {
    ((ann, ann_id), (bo, _), clerk) = (invited("ann"), invited("bo"), signed_in("admin"))
    (week, dates) = (stretch("01-01", "12-31", "LU LU LU LU FR"), [on("03-02")])
    writes = [
      Server.statements.save_week(2026, Seen.of([]), none, week),
      Server.statements.set_exceptions(2026, Seen.of([]), dates, entry("BE")),
    ]

    recording = Server.payroll.set_records(ann_id, 2026, Seen.of([]), dates, entry("Sick"))
    _ = worlds.secretly(owner: copy clerk, outsiders: [copy bo, anonymous()], () => {
      for write in writes { ann.send(write) }
      clerk.post_call(recording)
    })

    for write in writes { bo.send(write) }
    _ = bo.post_call(recording)
    _ = bo.post_call(Server.calendars.of_employee(ann_id, 2026))
  })
}

// List what a lower role may use after `except`, so that a route that's added later is refused too.
const only_for_admins = """
  /_calls/people/* except /_calls/people/list /_calls/people/invite /_calls/people/withdraw
  /_calls/people/set_disabled
  """

// This is called for each of two users, on one server. If the test can't make an export work, it
// prints a line to add here, and a release waits for that.
fn set_up_users(name: Str) -> Customer {
  (user, signed_out, admin) = (joined(name), joined("old-{name}"), signed_in("admin"))
  expect signed_out.post("/_calls/sign_out", "").status() == 204
  ((clerk, _), (leaver, leaver_id)) =
    (invited("clerk-{name}", :clerk), invited("left-{name}", :clerk))
  fill_in_year(user, name)
  set_records(clerk, year_of(user).employee_id, ["03-02"], entry("DE", "{name} was in Trier"))
  Customer {
    people: [user],
    staff: [copy admin, copy clerk],  // They may see every user's data.
    staff_only: [
      "/_calls/people/*", "/_calls/limits/*", "/_calls/payroll/*", "/_calls/team/*",
      "/_calls/calendars/of_employee",
    ],
    refused: [(signed_out, "/_calls/account/me"), (clerk, only_for_admins)],
    leavers: [(leaver, admin.new_call(Server.people.set_disabled(leaver_id, true)))],
  }
}

// Sends each of an employee's writes once, so that the test has requests that work.
fn fill_in_year(employee: TestClient, name: Str) {
  add_week(employee, "01-01", "12-31", "LU LU LU LU FR")
  add_week(employee, "12-26", "12-27", "LU LU LU LU LU")
  weekend = stretch("12-26", "12-27", "LU LU LU LU LU")
  employee.send(Server.statements.remove_week(2026, Seen.of(weekend)))
  set_exceptions(employee, ["03-02"], entry("BE", "{name} was at home"))
  confirm(employee)
  reopen(employee)
}
