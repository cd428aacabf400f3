// These tests break each rule in `State.rules` on purpose. The mutations never do, so nothing else
// would notice if a rule were weakened or removed.
import ../share/days { Review }
import ../share/statuses { Entry }
import ./helpers { entry, on, stretch }

// Returns whether the rules let someone make this edit to `before`.
fn is_allowed(before: State, user_id: Str, role: Role, make_edit: fn(edit State)) -> Bool {
  var after = copy before, tx = saved_state.fake_tx(user_id, Moment.epoch(), role.rank())
  make_edit(edit after)
  saved_state.run_rules(before, after, edit tx)
  tx.broken_rule is none
}

test "only a clerk can set someone else's name" {
  expect is_allowed(State {}, "ann", :employee, db => db.names.put("ann", "Ann"))
  expect not is_allowed(State {}, "bo", :employee, db => db.names.put("ann", "Ann"))
  expect is_allowed(State {}, "bo", :clerk, db => db.names.put("ann", "Ann"))
}

test "only a clerk sets a limit" {
  role = each(Role.employee, Role.clerk, Role.admin)
  expect is_allowed(State {}, "bo", role, db => db.limits.put(2026, Map())) == (role != :employee)
}

const anns_year: YearKey = ("ann", 2026)

// Ann has an account, and nothing else.
fn with_ann() -> State {
  var db = State {}
  db.names.put("ann", "Ann")
  db
}

test "only the employee changes her own entries" {
  (user_id, role) = (each("ann", "bo"), each(Role.employee, Role.clerk, Role.admin))
  var written = State {}
  written.statements.put(anns_year, Private("ann", Statement {}))
  expect is_allowed(
    State {},
    user_id,
    role,
    db => db.statements.put(anns_year, Private("ann", Statement {})),
  ) == (user_id == "ann")
  expect is_allowed(written, user_id, role, db => db.statements.remove(anns_year))
    == (user_id == "ann")
}

test "only a clerk changes payroll's side, and never in her own year" {
  (user_id, role) = (each("ann", "bo"), each(Role.employee, Role.clerk, Role.admin))
  may_write = user_id == "bo" and role != :employee
  file = Private("ann", PayrollFile {})
  var written = with_ann()
  written.payroll.put(anns_year, file)
  expect is_allowed(with_ann(), user_id, role, db => db.payroll.put(anns_year, file)) == may_write
  expect is_allowed(written, user_id, role, db => db.payroll.remove(anns_year)) == may_write
}

// Ann has a usual week for the whole year.
fn described(codes: Str) -> State {
  var statement = Statement {}, db = with_ann()
  statement.weeks.add(stretch("01-01", "12-31", codes))
  db.statements.put(anns_year, Private("ann", statement))
  db
}

fn anns_folder(db: State) -> Folder { db.folder(private_rows.read_as("ann"), 2026) }

fn true_confirmation(db: State) -> Confirmation {
  Confirmation { at: Moment.epoch(), account: confirming.account_of(anns_folder(db).calendar()) }
}

fn set_confirmation(edit db: State, confirmation: Confirmation?) {
  if confirmation is some(given) {
    db.confirmations.put(anns_year, Private("ann", given))
  } else {
    db.confirmations.remove(anns_year)
  }

  db.revisions.put(anns_year, Private("ann", anns_folder(db).revision + 1))
}

fn add_confirmation(edit db: State) { set_confirmation(edit db, true_confirmation(db)) }

test "only the employee confirms or reopens her year" {
  user_id = each("ann", "bo")
  var year = described("LU LU LU LU FR")
  expect is_allowed(year, user_id, :admin, db => add_confirmation(edit db)) == (user_id == "ann")
  add_confirmation(edit year)
  expect is_allowed(year, user_id, :admin, db => set_confirmation(edit db, none))
    == (user_id == "ann")
}

test "a year's revision rises with each Confirm and Reopen, and never falls" {
  var year = described("LU LU LU LU FR")
  given = Private("ann", true_confirmation(year))
  expect not is_allowed(year, "ann", :employee, db => db.confirmations.put(anns_year, given))
  add_confirmation(edit year)
  expect not is_allowed(year, "ann", :employee, db => db.confirmations.remove(anns_year))
  expect not is_allowed(year, "ann", :employee, db => db.revisions.remove(anns_year))
  user_id = each("ann", "bo")
  expect is_allowed(year, user_id, :admin, db => db.revisions.put(anns_year, Private("ann", 2)))
    == (user_id == "ann")
}

test "a confirmed year's entries don't change" {
  var year = described("LU LU LU LU FR")
  expect not is_allowed(year, "ann", :employee, db => {
    add_confirmation(edit db)
    db.statements.remove(anns_year)
  })

  add_confirmation(edit year)
  expect not is_allowed(year, "ann", :employee, db => db.statements.remove(anns_year))
}

test "a year with an unexplained day isn't confirmed" {
  expect not is_allowed(
    described("LU LU ? LU FR"),
    "ann",
    :employee,
    db => add_confirmation(edit db),
  )
}

test "a confirmation holds the time, and the account as it was then" {
  year = described("LU LU LU LU FR")
  honest = true_confirmation(year)
  confirmation = each(
    copy honest,
    Confirmation { ..honest, at: Moment.epoch() + 1s },
    Confirmation { ..honest, account: [] },
    true_confirmation(described("LU LU LU LU LU")),
  )

  expect is_allowed(year, "ann", :employee, db => set_confirmation(edit db, confirmation))
    == (confirmation == honest)
}

fn add_record(edit db: State, date: Str, code: Str) {
  var file = anns_folder(db).payroll
  file.records[on(date)] = entry(code)
  db.payroll.put(anns_year, Private("ann", file))
}

fn add_review(edit db: State, date: Str, exception: Entry, record: Entry) {
  var file = anns_folder(db).payroll
  versions = Versions { exception, record }
  file.reviews[on(date)] = Review { versions, counted: :payroll, reason: "", clerk_name: "Bo" }
  db.payroll.put(anns_year, Private("ann", file))
}

test "no change touches both a limit and someone's year" {
  (with_limit, part) = (each(true, false), each("entries", "records", "confirmation"))
  writer = if part == "records" { "bo" } else { "ann" }
  expect with_limit != is_allowed(described("LU LU LU LU FR"), writer, :clerk, db => {
    if with_limit { db.limits.put(2025, Map()) }
    match part {
      "entries" => db.statements.remove(anns_year)
      "records" => add_record(edit db, "03-02", "Lv")
      else => add_confirmation(edit db)
    }
  })
}

// Ann says France for 2 and 3 March. Payroll says Germany for the 2nd and the 4th, and agrees about
// the 3rd.
fn disputed() -> State {
  var db = described("LU LU LU LU LU")
  var statement = anns_folder(db).statement
  for date in ["03-02", "03-03"] { statement.exceptions[on(date)] = entry("FR") }
  db.statements.put(anns_year, Private("ann", statement))
  for (date, code) in [("03-02", "DE"), ("03-03", "FR"), ("03-04", "DE")] {
    add_record(edit db, date, code)
  }

  db
}

fn may_review(db: State, date: Str, exception: Entry, record: Entry) -> Bool {
  is_allowed(db, "bo", :clerk, edited => add_review(edit edited, date, exception, record))
}

test "a review is of a real disagreement" {
  var year = disputed()
  add_confirmation(edit year)
  expect may_review(year, "03-02", entry("FR"), entry("DE"))
  expect not may_review(year, "03-02", entry("FR", "She never wrote this."), entry("DE"))
  expect not may_review(year, "03-02", entry("FR"), entry("BE"))
  expect not may_review(year, "03-03", entry("FR"), entry("FR"))
  expect not may_review(year, "03-04", entry("LU"), entry("DE"))
}

test "a review waits for a confirmation that's up to date" {
  var year = disputed()
  expect not may_review(year, "03-02", entry("FR"), entry("DE"))
  add_confirmation(edit year)
  add_record(edit year, "06-01", "Lv")
  expect not may_review(year, "03-02", entry("FR"), entry("DE"))
}

test "a leaver's review needs no confirmation, but still a real disagreement" {
  var year = disputed()
  leaver = each("ann", "cy")
  year.departures.put(leaver, on("06-30"))
  expect may_review(year, "03-02", entry("FR"), entry("DE")) == (leaver == "ann")
  expect not may_review(year, "03-03", entry("FR"), entry("FR"))
}

test "a clerk can't confirm a leaver's year, or change her entries" {
  var year = disputed()
  year.departures.put("ann", on("06-30"))
  expect not is_allowed(year, "bo", :admin, db => add_confirmation(edit db))
  expect not is_allowed(year, "bo", :admin, db => db.statements.remove(anns_year))
}

test "someone who isn't disabled can't be marked as having left" {
  expect not is_allowed(with_ann(), "bo", :admin, db => db.departures.put("ann", on("06-30")))
}

test "an old review doesn't stop a record, even once the year is reopened" {
  var year = disputed()
  add_review(edit year, "03-02", entry("FR"), entry("DE"))
  expect is_allowed(year, "bo", :clerk, db => add_record(edit db, "03-02", "BE"))
}

test "a private row's owner is the employee in its key" {
  owner = each("ann", "bo")
  year = described("LU LU LU LU FR")
  expect is_allowed(
    year,
    "ann",
    :employee,
    db => db.statements.put(anns_year, Private(owner, Statement {})),
  ) == (owner == "ann")
  expect is_allowed(
    year,
    "bo",
    :clerk,
    db => db.payroll.put(anns_year, Private(owner, PayrollFile {})),
  ) == (owner == "ann")
}

test "payroll keeps nothing about someone who has no account" {
  expect not is_allowed(State {}, "bo", :clerk, db => add_record(edit db, "03-02", "Lv"))
  expect not is_allowed(disputed(), "bo", :clerk, db => db.names.remove("ann"))
  expect is_allowed(disputed(), "bo", :clerk, db => {
    db.names.remove("ann")
    db.payroll.remove(anns_year)
  })
}

fn put_homes(edit db: State, owner: Str = "ann") {
  db.homes.put("ann", Private(owner, HomesFile {}))
}

test "only a clerk changes a home, and never her own" {
  (user_id, role) = (each("ann", "bo"), each(Role.employee, Role.clerk, Role.admin))
  may_write = user_id == "bo" and role != :employee
  var housed = with_ann()
  put_homes(edit housed)
  expect is_allowed(with_ann(), user_id, role, db => put_homes(edit db)) == may_write
  expect is_allowed(housed, user_id, role, db => db.homes.remove("ann")) == may_write
}

// Bo could make each of these changes by itself.
test "a change to someone's homes touches no year and no limit" {
  (with_home, part) = (each(true, false), each("limit", "records", "entries", "revision"))
  expect with_home != is_allowed(with_ann(), "bo", :clerk, db => {
    if with_home { put_homes(edit db) }
    match part {
      "limit" => db.limits.put(2026, Map())
      "records" => add_record(edit db, "03-02", "Lv")
      "entries" => db.statements.put(("bo", 2026), Private("bo", Statement {}))
      else => db.revisions.put(("bo", 2026), Private("bo", 1))
    }
  })
}

test "someone's homes are filed as hers, and only while she has an account" {
  expect not is_allowed(with_ann(), "bo", :clerk, db => put_homes(edit db, owner: "bo"))
  expect not is_allowed(State {}, "bo", :clerk, db => put_homes(edit db))
  var housed = disputed()
  put_homes(edit housed)
  with_homes = each(true, false)
  expect with_homes == is_allowed(housed, "bo", :clerk, db => {
    db.names.remove("ann")
    db.payroll.remove(anns_year)
    if with_homes { db.homes.remove("ann") }
  })
}

// Eve has invited Ann.
fn with_invitation(has_ended: Bool) -> State {
  var db = with_ann()
  db.invitations.put("ann", SentInvitation { sender_id: "eve", needed_rank: 1, has_ended })
  db
}

test "an invitation stays ended until it's withdrawn or sent again" {
  (ended, sender_id, role) =
    (with_invitation(true), each("bo", "eve"), each(Role.employee, Role.clerk))
  sent = SentInvitation { sender_id, needed_rank: 1 }
  expect is_allowed(ended, "bo", role, db => db.invitations.put("ann", sent))
    == (sender_id == "bo" and role is :clerk)
  expect not is_allowed(ended, "bo", :clerk, db => db.invitations.remove("ann"))
  expect is_allowed(ended, "bo", :clerk, db => {
    db.invitations.remove("ann")
    db.names.remove("ann")
  })
}

test "nobody gets in by an invitation that has ended" {
  has_ended = each(true, false)
  expect is_allowed(with_invitation(has_ended), "ann", :employee, _ => {}) != has_ended
}
