// Who may see and do what. Queries and mutations get their rows from these functions, and don't
// test the user themselves.
import calls
import server/backend { Staff, Tx, User }
import server/private_rows
import ../share/days { Side }
import ../share/years { Year }
import ./folders { Folder, HomesFile, Statement }
import ./roles { Role }
import ./state { State }

// An admin is a clerk too.
pub fn is_clerk(user: User) -> Bool { user.role >= Role.clerk.rank() }

// This is the only way to read an employee's days. Anyone else is told just what they would be of
// an id that doesn't exist.
pub fn folder(db: State, user: User, employee_id: Str, year: Year) -> Folder {
  claim succeeds
    == ((user.id == employee_id or user.role >= Role.clerk.rank()) and db.names.has(employee_id))
  claim if succeeds { identical(result, db.saved_folder(employee_id, year)) }
  claim before private_rows.read_as(owner) { owner == employee_id }

  check_may_read(db, user, employee_id)
  db.folder(private_rows.read_as(employee_id), year)
}

// This is the only way to read her homes, and it lets in the same people.
pub fn homes(db: State, user: User, employee_id: Str) -> HomesFile {
  claim succeeds
    == ((user.id == employee_id or user.role >= Role.clerk.rank()) and db.names.has(employee_id))
  claim if succeeds { identical(result, db.saved_homes(employee_id)) }
  claim before private_rows.read_as(owner) { owner == employee_id }

  check_may_read(db, user, employee_id)
  db.homes.get(employee_id)?.read(private_rows.read_as(employee_id)) else HomesFile {}
}

fn check_may_read(db: State, user: User, employee_id: Str) {
  may_read = user.id == employee_id or is_clerk(user)
  if not (may_read and db.names.has(employee_id)) {
    fail calls.not_found("There's no such employee.")
  }
}

pub fn own_folder(db: State, user: User, tx: Tx, year: Year) -> Folder {
  folder(db, user, tx.user_id, year)
}

// Her own entries, if she may change them.
pub fn own_statement(db: State, user: User, tx: Tx, year: Year) -> Statement {
  if db.confirmations.has((tx.user_id, year)) {
    fail calls.invalid("You've confirmed {year}. Reopen it to make a change.")
  }

  own_folder(db, user, tx, year).statement
}

// In her own year, a clerk is just an employee.
pub fn side_of(user: User, employee_id: Str) -> Side {
  if user.id == employee_id { :employee } else { :payroll }
}

pub fn folder_for_payroll(db: State, staff: Staff, tx: Tx, employee_id: Str, year: Year) -> Folder {
  check_not_own_year(tx, employee_id)
  folder(db, User.of_staff(staff), employee_id, year)
}

pub fn homes_for_payroll(db: State, staff: Staff, tx: Tx, employee_id: Str) -> HomesFile {
  if tx.user_id == employee_id {
    fail calls.forbidden("Another clerk has to record where you live.")
  }

  homes(db, User.of_staff(staff), employee_id)
}

pub fn check_not_own_year(tx: Tx, employee_id: Str) {
  if tx.user_id == employee_id {
    fail calls.forbidden("Another clerk has to keep the records for your own year, and review it.")
  }
}
