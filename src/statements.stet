// What an employee writes about her own year. Nothing here takes an employee's id, so it's always
// the caller's.
import calls { Seen }
import time { Date }
import server/backend { Tx, User }
import server/private_rows { Private }
import ../share/confirming
import ../share/confirming { Account, Confirmation }
import ../share/statuses { DatedEntry, Entry }
import ../share/usual_weeks
import ../share/usual_weeks { Stretch }
import ../share/years { Year }
import ./access
import ./clock
import ./folders
import ./folders { Folder, Statement }
import ./state { State }

spec fn hers(db: State, tx: Tx, year: Year) -> Statement {
  db.saved_folder(tx.user_id, year).statement
}

// `opened` is the stretch that's being edited, as it was when she opened it, if this isn't a new
// one. Any stretch may lose dates to this one, so she has to have seen them all.
export mutation save_week(
  user: User,
  edit db: State,
  edit tx: Tx,
  year: Year,
  seen: Seen<List<Stretch>>,
  opened: Stretch?,
  stretch: Stretch,
) {
  spec was = hers(old db, old tx, year)
  claim if succeeds { db.keeps_limits_and_other_years(old db, tx.user_id, year) }
  claim if succeeds {
    seen.value == was.weeks.stretches and hers(db, tx, year).exceptions == was.exceptions
  }

  claim if succeeds { stretch.first.year == year and stretch.last.year == year }
  claim if succeeds and opened is some(week) { was.weeks.stretches.has(week) }

  // The new week has its dates, and no other date changes unless the week that she opened had it.
  claim if succeeds {
    every date: Date {
      hers(db, tx, year).weeks.status_on(date)
        == if stretch.first <= date <= stretch.last {
          usual_weeks.status_in(stretch.week, date)
        } else if opened is some(week) and week.first <= date <= week.last {
          none
        } else {
          was.weeks.status_on(date)
        }
    }
  }

  var statement = access.own_statement(db, user, tx, year)
  folders.check_in_year(year, [stretch.first, stretch.last])
  usual_weeks.check_still_there(statement.weeks.stretches, opened)
  seen.check_unchanged(statement.weeks.stretches)
  if opened is some(week) { statement.weeks.remove(week.first) }
  statement.weeks.add(stretch)
  save(edit db, tx, year, statement)
}

export mutation remove_week(
  user: User,
  edit db: State,
  edit tx: Tx,
  year: Year,
  seen: Seen<Stretch>,
) {
  spec was = hers(old db, old tx, year)
  claim if succeeds { db.keeps_limits_and_other_years(old db, tx.user_id, year) }
  claim if succeeds { hers(db, tx, year).exceptions == was.exceptions }
  claim if succeeds {
    every date: Date {
      hers(db, tx, year).weeks.status_on(date)
        == if seen.value.first <= date <= seen.value.last {
          none
        } else {
          was.weeks.status_on(date)
        }
    }
  }

  var statement = access.own_statement(db, user, tx, year)
  saved = statement.weeks.stretches.first_where(it => it.overlaps(seen.value)) else return
  seen.check_unchanged(saved)
  statement.weeks.remove(saved.first)
  save(edit db, tx, year, statement)
}

// With no entry, this removes the exceptions on those dates.
export mutation set_exceptions(
  user: User,
  edit db: State,
  edit tx: Tx,
  year: Year,
  seen: Seen<List<DatedEntry>>,
  dates: List<Date>,
  entry: Entry?,
) {
  spec was = hers(old db, old tx, year)
  claim if succeeds { db.keeps_limits_and_other_years(old db, tx.user_id, year) }
  claim if succeeds {
    folders.are_in_year(year, dates) and hers(db, tx, year).weeks == was.weeks
  }

  claim if succeeds {
    folders.is_written(hers(db, tx, year).exceptions, was.exceptions, dates, entry)
  }

  var statement = access.own_statement(db, user, tx, year)
  folders.check_in_year(year, dates)
  folders.write_entries(edit statement.exceptions, seen, dates, entry)
  save(edit db, tx, year, statement)
}

fn save(edit db: State, tx: Tx, year: Year, take statement: Statement) {
  db.statements.put((tx.user_id, year), Private(tx.user_id, statement))
}

// She confirms the account that she saw, so a record that has changed it meanwhile stops this.
// So does a Confirm or a Reopen that her screen missed, which only the revision shows.
export mutation confirm(
  user: User,
  edit db: State,
  edit tx: Tx,
  year: Year,
  seen: Seen<Account>,
  revision: Seen<Int>,
) {
  spec was = (old db).saved_folder((old tx).user_id, year)
  spec calendar_then = was.calendar()
  claim if succeeds { db.keeps_limits_and_other_years(old db, tx.user_id, year) }
  claim if succeeds {
    db.saved_folder(tx.user_id, year).confirmation?.account == seen.value
      and db.saved_folder(tx.user_id, year).revision > was.revision
  }

  // She's refused just if the year isn't as she saw it, or isn't ready by Luxembourg's clock.
  claim if user.id == tx.user_id and (old db).names.has(user.id) {
    succeeds
      == (seen.value == confirming.account_of(calendar_then)
        and revision.value == was.revision
        and confirming.obstacle(calendar_then, clock.today(tx.now)) is none)
  }

  folder = access.own_folder(db, user, tx, year)
  revision.check_unchanged(
    folder.revision,
    message: "You've confirmed or reopened {year} since this screen showed it. Look it over again.",
  )
  calendar = folder.calendar()
  account = confirming.account_of(calendar)
  seen.check_unchanged(
    account,
    message: "The calendar has changed since you saw it. Look it over, and confirm again.",
  )
  if confirming.obstacle(calendar, clock.today(tx.now)) is some(obstacle) {
    fail calls.invalid(obstacle.message())
  }

  db.confirmations.put((tx.user_id, year), Private(tx.user_id, Confirmation {
    at: tx.now,
    account,
  }))

  raise_revision(edit db, tx, folder)
}

// `seen` is when she confirmed, so that a late request can't undo a newer confirmation.
export mutation reopen(user: User, edit db: State, edit tx: Tx, year: Year, seen: Seen<Moment>) {
  spec was = (old db).saved_folder((old tx).user_id, year).confirmation
  claim if succeeds { db.keeps_limits_and_other_years(old db, tx.user_id, year) }
  claim if succeeds { db.saved_folder(tx.user_id, year).confirmation is none }
  claim if user.id == tx.user_id and (old db).names.has(user.id) {
    succeeds == (was is none or was?.at == seen.value)
  }

  folder = access.own_folder(db, user, tx, year)
  confirmation = folder.confirmation else return
  seen.check_unchanged(confirmation.at)
  db.confirmations.remove((tx.user_id, year))
  raise_revision(edit db, tx, folder)
  prove db.saved_folder(tx.user_id, year).revision == folder.revision + 1
}

fn raise_revision(edit db: State, tx: Tx, folder: Folder) {
  db.revisions.put((tx.user_id, folder.year), Private(tx.user_id, folder.revision + 1))
}
