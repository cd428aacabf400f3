// Proves that nothing an employee can ask for depends on what's saved about anyone else's days or
// homes. Nothing calls this code. Add each new export that takes a `User` and the State.
import calls { CallError, Seen }
import error
import time { Date }
import server/backend { Now, Tx, User }
import server/private_rows { Private }
import ../share/confirming { Account, Confirmation }
import ../share/statuses { DatedEntry, Entry }
import ../share/usual_weeks { Stretch }
import ../share/years { Year }
import ./account
import ./account { Me }
import ./calendars
import ./calendars { YearView }
import ./folders { HomesFile, PayrollFile, Statement }
import ./state { State, YearKey }
import ./statements

// All the rows of one employee's year, her homes, and the day that she left. Each may be there or
// not.
pub data Secret {
  key: YearKey,
  statement: Private<Statement>?,
  payroll: Private<PayrollFile>?,
  confirmation: Private<Confirmation>?,
  revision: Private<Int>?,
  homes: Private<HomesFile>?,
  left_on: Date?,
}

fn plant(edit db: State, secret: Secret) {
  key = secret.key
  if secret.statement is some(row) {
    db.statements.put(key, row)
  } else {
    db.statements.remove(key)
  }

  if secret.payroll is some(row) { db.payroll.put(key, row) } else { db.payroll.remove(key) }
  if secret.confirmation is some(row) {
    db.confirmations.put(key, row)
  } else {
    db.confirmations.remove(key)
  }

  if secret.revision is some(row) { db.revisions.put(key, row) } else { db.revisions.remove(key) }
  if secret.homes is some(row) { db.homes.put(key.0, row) } else { db.homes.remove(key.0) }
  if secret.left_on is some(day) {
    db.departures.put(key.0, day)
  } else {
    db.departures.remove(key.0)
  }
}

// A refusal can give a secret away too, so those are compared as well.
type Outcome<T, E> = replied(T) | refused(E)

fn outcome<T, E>(call: fn() -> T fails E) -> Outcome<T, E> {
  :replied(call() catch refusal { return :refused(refusal) })
}

pub fn no_query_tells(
  edit db: State,
  user: User,
  now: Now,
  year: Year,
  secret: Secret,
) -> ProofOnly<Bool> fails nothing {
  claim result

  if secret.key.0 == user.id { return proof_only(true) }
  before =
    (outcome(() => account.me(user, db, now)), outcome(() => calendars.mine(user, db, now, year)))
  plant(edit db, secret)
  after =
    (outcome(() => account.me(user, db, now)), outcome(() => calendars.mine(user, db, now, year)))
  proof_only(identical(before, after))
}

pub type Write =
  | save_week(Seen<List<Stretch>>, Stretch?, Stretch)
  | remove_week(Seen<Stretch>)
  | set_exceptions(Seen<List<DatedEntry>>, List<Date>, Entry?)
  | confirm(Seen<Account>, Seen<Int>)
  | reopen(Seen<Moment>)

fn send(user: User, edit db: State, edit tx: Tx, year: Year, write: Write) {
  match write {
    :save_week(seen, opened, stretch) =>
      statements.save_week(user, edit db, edit tx, year, seen, opened, stretch)
    :remove_week(seen) => statements.remove_week(user, edit db, edit tx, year, seen)
    :set_exceptions(seen, dates, entry) =>
      statements.set_exceptions(user, edit db, edit tx, year, seen, dates, entry)
    :confirm(seen, revision) => statements.confirm(user, edit db, edit tx, year, seen, revision)
    :reopen(seen) => statements.reopen(user, edit db, edit tx, year, seen)
  }
}

type Answer = saved | refused(CallError) | failed(error.Error)

fn try_write(user: User, edit db: State, edit tx: Tx, year: Year, write: Write) -> Answer {
  send(user, edit db, edit tx, year, write) catch refusal {
    return match refusal {
      CallError(why) => :refused(why)
      error.Error(why) => :failed(why)
    }
  }

  :saved
}

// A write of hers is refused in just the same way, or not at all.
pub fn no_write_tells(
  edit db: State,
  user: User,
  edit tx: Tx,
  year: Year,
  write: Write,
  secret: Secret,
) -> ProofOnly<Bool> fails nothing {
  claim result

  if secret.key.0 == user.id or tx.user_id != user.id { return proof_only(true) }

  var other_db = copy db

  // allow(lost-edit): it's a second world, to compare with the first.
  plant(edit other_db, secret)
  one = try_write(user, edit db, edit tx, year, write)
  other = try_write(user, edit other_db, edit tx, year, write)
  proof_only(identical(one, other))
}
