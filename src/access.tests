import calls { ExportCall, Seen }
import server/access_test { Customer }
import server/scenarios { TestClient, anonymous }
import server/two_worlds
import ../share/confirming
import ../share/countries { Country, Limit }
import ../share/days { Day }
import ../share/homes { Home, HomeCountry, belgium, home }
import ../share/usual_weeks { Stretch }
import ./calendars
import ./folders { Folder, PayrollFile, Statement }
import ./helpers {
  add_week, confirm, entry, invited, on, reopen, set_exceptions, set_records, signed_in, stretch,
  year_of,
}
import ./housing
import ./limits
import ./main { play }
import ./payroll
import ./people
import ./statements

// This fails if a user can see or change what's another's, or use what's only for staff. It finds
// each export by itself.
test "each route keeps users apart" with scenarios {
  set_time_limit(5m)
  access_test.run(play, set_up_users, [
    :shared("/_calls/account/join"),
    :shared("/_calls/reset/*"),
  ])
}

// The next two play a scene twice, changing only a secret, and fail if any route then sends an
// outsider something different.
test "only a clerk can tell what an employee's email address is" with scenarios {
  set_time_limit(10m)
  two_worlds.run(play, worlds => {
    (admin, (bo, bo_id)) = (signed_in("admin"), invited("bo"))
    _ = worlds.secretly_either(
      owner: admin,
      outsiders: [bo, anonymous()],
      () => admin.post_call(Server.people.invite("Ann", "ann@example.com", :employee)),
      () => admin.post_call(Server.people.invite("Ann", "amy@example.com", :employee)),
    )

    try_each_write(bo, bo_id)
  }, except: only_in_the_scene)
}

test "no employee can tell where another lives or worked, that she was sick, or how it was reviewed"
    with scenarios {
  set_time_limit(10m)
  two_worlds.run(play, worlds => {
    ((ann, ann_id), (bo, _), clerk) = (invited("ann"), invited("bo"), signed_in("admin"))
    _ = worlds.secretly(owner: copy clerk, outsiders: [copy bo, anonymous()], () => {
      confirm_usual_year(ann)
      clerk.send(recording(ann_id))
      clerk.send(adding_home(ann_id))
      clerk.post_call(reviewing(ann_id))
    })

    try_each_write(bo, ann_id)
    _ = bo.post_call(Server.calendars.of_employee(ann_id, 2026))
  }, except: only_in_the_scene)
}

// A confirmation has 365 inputs, and two_worlds runs out of memory if it varies each. The replies
// to those in the scene are still compared, and privacy.stet covers every other argument.
const only_in_the_scene: [Str] = ["POST /_calls/statements/confirm"]

// two_worlds tries each word of a scene in each query, so these read no calendar, with its 365
// dates. They work out what the sender would have seen.
fn confirm_usual_year(employee: TestClient) {
  var statement = Statement {}
  statement.weeks.add(usual_week())
  statement.exceptions[on("03-02")] = entry("BE")
  folder = Folder { year: 2026, statement, payroll: PayrollFile {}, confirmation: none }
  account = confirming.account_of(folder.calendar())

  employee.send(Server.statements.save_week(2026, Seen.of([]), none, usual_week()))
  employee.send(Server.statements.set_exceptions(2026, Seen.of([]), [on("03-02")], entry("BE")))
  employee.send(Server.statements.confirm(2026, Seen.of(account), Seen.of(0)))
}

fn usual_week() -> Stretch { stretch("01-01", "12-31", "LU LU LU LU FR") }

fn recording(employee_id: Str) -> ExportCall<()> {
  Server.payroll.set_records(employee_id, 2026, Seen.of([]), [on("03-02")], entry("Sick"))
}

fn adding_home(employee_id: Str) -> ExportCall<()> {
  Server.housing.save_home(employee_id, Seen.of(0), none, belgium())
}

fn reviewing(employee_id: Str) -> ExportCall<()> {
  disputed = Day {
    date: on("03-02"),
    usual: entry("LU").status,
    exception: entry("BE"),
    record: entry("Sick"),
  }

  Server.payroll.review(employee_id, 2026, Seen.of([disputed]), :payroll, "")
}

// two_worlds can't make up the arguments of these. An employee's own writes have to work, and a
// clerk's are those that would work for a clerk, so that only who sent them can stop them.
fn try_each_write(outsider: TestClient, employee_id: Str) {
  confirm_usual_year(outsider)

  // Only a calendar shows when that was, so this tries each of the last few milliseconds.
  now = Clock.now().ms()
  for ago in 0..20 {
    reopening =
      Server.statements.reopen(2026, Seen.of(Moment.checked_from_ms(now - ago) else never))
    if outsider.post_call(reopening).status() == 200 { break }
  }

  outsider.send(Server.statements.remove_week(2026, Seen.of(usual_week())))
  for write in [
    recording(employee_id),
    reviewing(employee_id),
    adding_home(employee_id),
    Server.housing.remove_home(employee_id, Seen.of(1), belgium().first),
    Server.limits.remove(2026, Seen.of(Limit { country: :france, days: 34 })),
    Server.limits.copy_year_before(2026),
  ] {
    expect outsider.send(write) fails e and e.kind is :forbidden
  }
}

// List what a lower role may use after `except`, so that a route that's added later is refused too.
const only_for_admins = """
  /_calls/people/* except /_calls/people/list /_calls/people/invite /_calls/people/withdraw
  /_calls/people/set_disabled
  """

// This is called for each of two users, on one server. If the test can't make an export work, it
// prints a line to add here, and a release waits for that.
fn set_up_users(name: Str) -> Customer {
  (user, signed_out, admin) = (invited(name).0, invited("old-{name}").0, signed_in("admin"))
  expect signed_out.post("/_calls/sign_out", "").status() == 204
  ((clerk, _), (leaver, leaver_id)) =
    (invited("clerk-{name}", :clerk), invited("left-{name}", :clerk))
  fill_in_year(user, name)

  // A Confirm only works once for each person, and a search of its 365 inputs for another takes
  // 10 GB. So the test copies it from someone whose year is the same as the user's.
  (twin, _) = invited("twin-{name}")
  fill_in_year(twin, name)
  confirm(twin)
  reopen(twin)
  set_records(clerk, year_of(user).employee_id, ["03-02"], entry("DE", "{name} was in Trier"))
  twin_id = year_of(twin).employee_id
  move_from_country_to_country(clerk, twin_id)
  dates = [on("03-03"), on("03-04")]
  clerk.send(
    Server.payroll.set_records(twin_id, 2026, Seen.of([]), dates, entry("Lv"), warned_revision: 1)
  )
  Customer {
    people: [user],
    staff: [copy admin, copy clerk],  // They may see every user's data.
    staff_only: [
      "/_calls/people/*", "/_calls/limits/*", "/_calls/payroll/*", "/_calls/housing/*",
      "/_calls/team/*", "/_calls/calendars/of_employee",
    ],
    refused: [(signed_out, "/_calls/account/me"), (clerk, only_for_admins)],
    leavers: [(leaver, admin.new_call(Server.people.set_disabled(leaver_id, true)))],
  }
}

// An edit only works if it names the home that's saved, so the test can't try another country in it
// just by changing that word. This gives it an edit that works from each of the first twelve
// countries, which are those that it tries. With all of them, its search ends before it reaches
// other routes.
fn move_from_country_to_country(clerk: TestClient, employee_id: Str) {
  var opened: Home? = none
  for revision, country in Country.all[..13].filter_map(it => HomeCountry.of(it)) {
    moved = home(country, "2020-01-01")
    clerk.send(Server.housing.save_home(employee_id, Seen.of(revision), opened, moved))
    opened = moved
  }
}

// Sends each write to an employee's entries once, so that the test has requests that work.
fn fill_in_year(employee: TestClient, name: Str) {
  add_week(employee, "01-01", "12-31", "LU LU LU LU FR")
  add_week(employee, "12-26", "12-27", "LU LU LU LU LU")
  weekend = stretch("12-26", "12-27", "LU LU LU LU LU")
  employee.send(Server.statements.remove_week(2026, Seen.of(weekend)))
  set_exceptions(employee, ["03-02"], entry("BE", "{name} was at home"))
}
