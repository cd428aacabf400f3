// What a clerk writes about someone else's year.
import calls { Seen }
import time { Date }
import server/backend { Staff, Tx }
import server/private_rows { Private }
import ../share/statuses { DatedEntry, Entry }
import ../share/years { Year }
import ./access
import ./folders
import ./state { State }

// With no entry, this removes the records on those dates.
export mutation set_records(
  staff: Staff,
  edit db: State,
  edit tx: Tx,
  employee_id: Text,
  year: Year,
  seen: Seen<List<DatedEntry>>,
  dates: List<Date>,
  entry: Entry?,
) {
  var file = access.folder_for_payroll(db, staff, tx, employee_id, year).payroll
  folders.check_in_year(year, dates)
  folders.write_entries(edit file.records, seen, dates, entry)
  db.payroll.put((employee_id, year), Private(employee_id, file))
}
