// What a clerk writes about someone else's year.
import calls { Seen }
import time { Date }
import server/backend { Staff, Tx }
import server/private_rows { Private }
import ../share/confirming
import ../share/days { Day, Review, Side }
import ../share/statuses { DatedEntry, Entry, Note }
import ../share/years { Year }
import ./access
import ./account
import ./folders
import ./state { State }

// With no entry, this removes the records on those dates.
export mutation set_records(
  staff: Staff,
  edit db: State,
  edit tx: Tx,
  employee_id: Text,
  year: Year,
  seen: Seen<List<DatedEntry>>,
  dates: List<Date>,
  entry: Entry?,
) {
  var file = access.folder_for_payroll(db, staff, tx, employee_id, year).payroll
  folders.check_in_year(year, dates)
  folders.write_entries(edit file.records, seen, dates, entry)
  db.payroll.put((employee_id, year), Private(employee_id, file))
}

// Says whose version counts on each of the days in `seen`.
export mutation review(
  staff: Staff,
  edit db: State,
  edit tx: Tx,
  employee_id: Text,
  year: Year,
  seen: Seen<List<Day>>,
  counted: Side,
  reason: Note,
) {
  folder = access.folder_for_payroll(db, staff, tx, employee_id, year)
  calendar = folder.calendar()
  if not confirming.stage(calendar, folder.confirmation).is_confirmed() {
    fail calls.invalid("The employee has to confirm the year as it is now before it's reviewed.")
  }

  dates = Set.of(seen.value.map(day => day.date))
  reviewed = calendar.filter(day => dates.has(day.date))
  seen.check_unchanged(reviewed)

  spec was = folder
  var file = folder.payroll
  clerk_name = account.name_of(db, staff.id)
  for day in reviewed {
    invariant every date, given in file.reviews {
      was.payroll.reviews.get(date) == given or state.disagrees_as(was, date, given.versions)
    }

    versions =
      day.disagreement() else fail calls.invalid("The two accounts agree about {day.date}.")
    file.reviews[day.date] = Review { versions, counted, reason, clerk_name }
  }

  db.payroll.put((employee_id, year), Private(employee_id, file))
}
