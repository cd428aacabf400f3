// Who may see and do what. Queries and mutations get their rows from these functions, and don't
// test the user themselves.
import calls
import server/backend { User }
import server/private_rows
import ../share/years { Year }
import ./folders { Folder, Statement }
import ./roles { Role }
import ./state { State }

// An admin is a clerk too.
pub fn is_clerk(user: User) -> Bool { user.role >= Role.clerk.rank() }

// This is the only way to read an employee's days. Anyone else is told just what they would be of
// an id that doesn't exist.
pub fn folder(db: State, user: User, employee_id: Str, year: Year) -> Folder {
  claim succeeds
    == ((user.id == employee_id or user.role >= Role.clerk.rank()) and db.names.has(employee_id))

  may_read = user.id == employee_id or is_clerk(user)
  if not (may_read and db.names.has(employee_id)) {
    fail calls.not_found("There's no such employee.")
  }

  reader = private_rows.read_as(employee_id)
  Folder { year, statement: db.statements.get((employee_id, year))?.read(reader) else Statement {} }
}

pub fn own_folder(db: State, user: User, year: Year) -> Folder { folder(db, user, user.id, year) }
