// Who may see and do what. Queries and mutations get their rows from these functions, and don't
// test the user themselves.
import calls
import server/backend { Staff, Tx, User }
import server/private_rows
import ../share/days { Side }
import ../share/years { Year }
import ./folders { Folder, PayrollFile, Statement }
import ./roles { Role }
import ./state { State }

// An admin is a clerk too.
pub fn is_clerk(user: User) -> Bool { user.role >= Role.clerk.rank() }

// This is the only way to read an employee's days. Anyone else is told just what they would be of
// an id that doesn't exist.
pub fn folder(db: State, user: User, employee_id: Str, year: Year) -> Folder {
  claim succeeds
    == ((user.id == employee_id or user.role >= Role.clerk.rank()) and db.names.has(employee_id))

  may_read = user.id == employee_id or is_clerk(user)
  if not (may_read and db.names.has(employee_id)) {
    fail calls.not_found("There's no such employee.")
  }

  reader = private_rows.read_as(employee_id)
  key = (employee_id, year)
  Folder {
    year,
    statement: db.statements.get(key)?.read(reader) else Statement {},
    payroll: db.payroll.get(key)?.read(reader) else PayrollFile {},
  }
}

pub fn own_folder(db: State, user: User, year: Year) -> Folder { folder(db, user, user.id, year) }

// In her own year, a clerk is just an employee.
pub fn side_of(user: User, employee_id: Str) -> Side {
  if user.id == employee_id { :employee } else { :payroll }
}

pub fn folder_for_payroll(db: State, staff: Staff, tx: Tx, employee_id: Str, year: Year) -> Folder {
  if tx.user_id == employee_id {
    fail calls.forbidden("Another clerk has to keep the records for your own year, and review it.")
  }

  folder(db, User.of_staff(staff), employee_id, year)
}
