// What a clerk writes about someone else's year.
import calls { Seen }
import time { Date }
import server/backend { Staff, Tx }
import server/private_rows { Private }
import ../share/confirming
import ../share/days { Day, Review, Side }
import ../share/statuses { DatedEntry, Entry, Note }
import ../share/years { Year }
import ./access
import ./account
import ./folders
import ./folders { Folder, PayrollFile }
import ./state { State }

// With no entry, this removes the records on those dates. If the clerk was warned that this undoes
// her confirmation, `warned_revision` is the revision that her year had on his screen.
export mutation set_records(
  staff: Staff,
  edit db: State,
  edit tx: Tx,
  employee_id: Text,
  year: Year,
  seen: Seen<List<DatedEntry>>,
  dates: List<Date>,
  entry: Entry?,
  warned_revision: Int? = none,
) {
  spec was = file_of(old db, employee_id, year)
  claim if succeeds { db.keeps_limits_and_other_years(old db, employee_id, year) }
  claim if succeeds {
    folders.are_in_year(year, dates) and file_of(db, employee_id, year).reviews == was.reviews
  }

  claim if succeeds {
    folders.is_written(file_of(db, employee_id, year).records, was.records, dates, entry)
  }

  // He undoes a confirmation only if he was warned of that very one.
  claim if succeeds and is_confirmed((old db).saved_folder(employee_id, year)) {
    is_confirmed(db.saved_folder(employee_id, year))
      or warned_revision == (old db).saved_folder(employee_id, year).revision
  }

  folder = access.folder_for_payroll(db, staff, tx, employee_id, year)
  var file = folder.payroll
  folders.check_in_year(year, dates)
  folders.write_entries(edit file.records, seen, dates, entry)
  if warned_revision != folder.revision and undoes_confirmation(folder, dates, entry) {
    name = account.name_of(db, employee_id)
    fail calls.invalid(
      "{name} has confirmed {year} since this screen showed it, so nothing was saved. Look it over again."
    ).with_code("changed_elsewhere")
  }

  proof other_days_keep_their_status(folder, file, dates, entry)
  db.payroll.put((employee_id, year), Private(employee_id, file))
}

// Asks of her saved year what the form asked of the one on the clerk's screen.
fn undoes_confirmation(folder: Folder, dates: [Date], record: Entry?) -> Bool {
  claim result == (is_confirmed(folder) and changes_a_status(folder, dates, record))

  if folder.confirmation is none { return false }
  (calendar, chosen) = (folder.calendar(), Set.of(dates))
  changed = calendar.filter(day => chosen.has(day.date))
  confirming.undoes_confirmation(confirming.stage(calendar, folder.confirmation), changed, record)
}

// Says whose version counts on each of the days in `seen`.
export mutation review(
  staff: Staff,
  edit db: State,
  edit tx: Tx,
  employee_id: Text,
  year: Year,
  seen: Seen<List<Day>>,
  counted: Side,
  reason: Note,
) {
  claim if succeeds { db.keeps_limits_and_other_years(old db, employee_id, year) }
  claim if succeeds {
    file_of(db, employee_id, year).records == file_of(old db, employee_id, year).records
  }

  // The clerk's choice is saved for just the days and the versions that were on the screen.
  claim if succeeds {
    every day in seen.value {
      file_of(db, employee_id, year).reviews.get(day.date) is some(given)
        and given.counted == counted
        and given.reason == reason
        and given.versions == day.disagreement()
    }
  }

  claim if succeeds {
    every date: Date {
      seen.value.any(day => day.date == date)
        or file_of(db, employee_id, year).reviews.get(date)
          == file_of(old db, employee_id, year).reviews.get(date)
    }
  }

  folder = access.folder_for_payroll(db, staff, tx, employee_id, year)
  calendar = folder.calendar()
  has_left = db.departures.has(employee_id)
  if not (has_left or confirming.stage(calendar, folder.confirmation).is_confirmed()) {
    fail calls.invalid("The employee has to confirm the year as it is now before it's reviewed.")
  }

  dates = Set.of(seen.value.map(day => day.date))
  reviewed = calendar.filter(day => dates.has(day.date))
  seen.check_unchanged(reviewed)

  spec was = folder
  var file = folder.payroll
  clerk_name = account.name_of(db, staff.id)
  for at, day in reviewed {
    invariant every i in 0..at {
      file.reviews.get(reviewed[i].date) is some(given)
        and given.counted == counted
        and given.reason == reason
        and given.versions == reviewed[i].disagreement()
    }

    invariant every date: Date {
      dates.has(date) or file.reviews.get(date) == was.payroll.reviews.get(date)
    }

    invariant every date, given in file.reviews {
      was.payroll.reviews.get(date) == given or state.disagrees_as(was, date, given.versions)
    }

    versions =
      day.disagreement() else fail calls.invalid("The two accounts agree about {day.date}.")
    file.reviews[day.date] = Review { versions, counted, reason, clerk_name }
  }

  db.payroll.put((employee_id, year), Private(employee_id, file))
}

// ## Only for the proofs

spec fn file_of(db: State, employee_id: Text, year: Year) -> PayrollFile {
  db.saved_folder(employee_id, year).payroll
}

// Whether her confirmation stands, and is of her account as it is now.
spec fn is_confirmed(folder: Folder) -> Bool {
  folder.confirmation is some(given) and given.account == confirming.account_of(folder.calendar())
}

spec fn changes_a_status(folder: Folder, dates: [Date], record: Entry?) -> Bool {
  any day in folder.calendar() {
    dates.has(day.date) and Day { ..day, record }.own_status() != day.own_status()
  }
}

// So it's enough to look at the days that get the record, to know that her account is as it was.
proof fn other_days_keep_their_status(
  folder: Folder,
  file: PayrollFile,
  dates: [Date],
  record: Entry?,
) {
  require folders.is_written(file.records, folder.payroll.records, dates, record)

  spec before = folder.calendar()
  spec after = Folder { ..folder, payroll: file }.calendar()
  claim changes_a_status(folder, dates, record)
    or confirming.account_of(after) == confirming.account_of(before)

  prove after.size == before.size
  prove every i in 0..before.size { after[i].date == before[i].date }
  prove every i in 0..before.size {
    after[i].own_status()
      == if dates.has(before[i].date) {
        Day { ..before[i], record }.own_status()
      } else {
        before[i].own_status()
      }
  }
}
