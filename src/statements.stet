// What an employee writes about her own year. Nothing here takes an employee's id, so it's always
// the caller's.
import calls { Seen }
import time { Date }
import server/backend { Tx, User }
import server/private_rows { Private }
import ../share/statuses { DatedEntry, Entry }
import ../share/usual_weeks { Stretch }
import ../share/years { Year }
import ./access
import ./folders
import ./folders { Statement }
import ./state { State }

// `replaces` is the first day of the stretch that's being edited, if this isn't a new one. Any
// stretch may lose dates to this one, so she has to have seen them all.
export mutation save_week(
  user: User,
  edit db: State,
  edit tx: Tx,
  year: Year,
  seen: Seen<List<Stretch>>,
  replaces: Date?,
  stretch: Stretch,
) {
  var statement = access.own_folder(db, user, year).statement
  folders.check_in_year(year, [stretch.first, stretch.last])
  seen.check_unchanged(statement.weeks.stretches)
  if replaces is some(first) { statement.weeks.remove(first) }
  statement.weeks.add(stretch)
  save(edit db, tx, year, statement)
}

export mutation remove_week(
  user: User,
  edit db: State,
  edit tx: Tx,
  year: Year,
  seen: Seen<Stretch>,
) {
  var statement = access.own_folder(db, user, year).statement
  saved = statement.weeks.stretches.first_where(it => it.overlaps(seen.value)) else return
  seen.check_unchanged(saved)
  statement.weeks.remove(saved.first)
  save(edit db, tx, year, statement)
}

// With no entry, this removes the exceptions on those dates.
export mutation set_exceptions(
  user: User,
  edit db: State,
  edit tx: Tx,
  year: Year,
  seen: Seen<List<DatedEntry>>,
  dates: List<Date>,
  entry: Entry?,
) {
  var statement = access.own_folder(db, user, year).statement
  folders.check_in_year(year, dates)
  folders.write_entries(edit statement.exceptions, seen, dates, entry)
  save(edit db, tx, year, statement)
}

fn save(edit db: State, tx: Tx, year: Year, take statement: Statement) {
  db.statements.put((tx.user_id, year), Private(tx.user_id, statement))
}
