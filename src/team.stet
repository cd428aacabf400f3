// Everyone's year at a glance, for a clerk.
import server/backend { Staff, User }
import server/members { Member }
import ../share/confirming
import ../share/confirming { Stage }
import ../share/totals
import ../share/totals { Total }
import ../share/years { Year }
import ./access
import ./account
import ./folders { Folder }
import ./limits
import ./roles { Role }
import ./state { database, State }

pub data Summary {
  key id: Text,
  name: Text,
  email: Text,
  stage: Stage,
  unexplained: Int,
  disputed: Int,
  totals: List<Total>,
}

pub data Team { employees: List<Summary>, has_limits: Bool }

export query overview(staff: Staff, year: Year) -> Team {
  db = database.state()
  var employees = List<Summary>()
  for member in database.members().list().items {
    if not db.names.has(member.id) { continue }  // They were invited after `db` was read.
    folder = access.folder(db, User.of_staff(staff), member.id, year)
    if is_listed(member, folder) { employees.push(summarize(db, member, folder)) }
  }

  Team { employees, has_limits: not limits.in_year(db, year).is_empty() }
}

// Nobody should be chased for a year after they've left, and nor should whoever runs the server.
fn is_listed(member: Member, folder: Folder) -> Bool {
  is_expected = not member.disabled and member.role < Role.admin.rank()
  is_expected or not folder.is_blank()
}

fn summarize(db: State, member: Member, folder: Folder) -> Summary {
  calendar = folder.calendar()
  Summary {
    id: member.id,
    name: account.name_of(db, member.id),
    email: member.name,
    stage: confirming.stage(calendar, folder.confirmation),
    unexplained: calendar.count(day => day.is_unexplained()),
    disputed: calendar.count(day => day.is_in_dispute()),
    totals: totals.by_country(calendar, limits.in_year(db, folder.year)),
  }
}
